// The three shapes that a wind makes, of which only the first is worth a pin.
pub view FieldGuide() {
  <ul class="guide">
    <Shape name="A whirl" advice="Goes all the way round. Pin it.">
      <g class="whirl">
        <circle cx="32" cy="32" r="9"/>
        <circle cx="32" cy="32" r="17"/>
        <circle cx="32" cy="32" r="25"/>
      </g>
    </Shape>
    <Shape name="A bend" advice="Curves hard, and then blows on. Leave it.">
      <path d="M4 30C20 30 20 11 32 11S44 30 60 30"/>
      <path d="M4 41C20 41 22 23 32 23S44 41 60 41"/>
      <path d="M4 52C20 52 24 38 32 38S44 52 60 52"/>
    </Shape>
    <Shape name="A parting" advice="Winds meet and slide apart. Leave it.">
      <path d="M28 4Q28 28 4 28M19 4Q19 19 4 19"/>
      <path d="M36 4Q36 28 60 28M45 4Q45 19 60 19"/>
      <path d="M28 60Q28 36 4 36M19 60Q19 45 4 45"/>
      <path d="M36 60Q36 36 60 36M45 60Q45 45 60 45"/>
    </Shape>
  </ul>
}

view Shape(name: Str, advice: Str, children: view()) {
  <li>
    <svg viewBox="0 0 64 64" aria-hidden="true">children()</svg>
    <div><strong>{name}</strong><span class="hint">{advice}</span></div>
  </li>
}
