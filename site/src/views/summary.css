/* It keeps its line while it's empty, so that nothing moves when it comes or goes. */
.notice { min-height: 1lh; margin: -0.4rem 0; font-size: 0.85rem; overflow-wrap: anywhere }
