// The links that deal a course, such as ?wind=5.
import browser
import router
import ../rules/course { Number }

// The course that this page's address asks for.
pub live invitation = Number.of(router.query("wind")?.to_int() else 0)

pub fn leave() { router.replace("?") }

pub fn to_course(number: Number) -> Text {
  "{window.location.origin}{window.location.pathname}?wind={number}"
}
