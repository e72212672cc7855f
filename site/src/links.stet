// Passes a plan to another member in a link. It goes after the #, which no server is sent.
import browser
import codec
import json
import router
import widgets/dialog
import widgets/toasts
import ./plan { Plan }
import ./planner

const prefix = "plan="

live fragment = router.fragment()

pub action copy_link() {
  skip if running

  code = codec.base64_url(json.encode(planner.current))
  if await Clipboard.write("{window.location.origin}{window.location.pathname}#{prefix}{code}") {
    toasts.show("A link to this plan has been copied.", kind: :success)
  } else {
    toasts.show("This browser wouldn't copy the link.", kind: :error)
  }
}

fn read(code: Str) -> Plan? {
  bytes = try codec.from_base64_exact(code, codec.base64_url_safe)
  json.try_decode<Plan>(try bytes.utf8())
}

task open_link {
  restart on @fragment

  code = @fragment.strip_prefix(prefix) else return
  if read(code) is some(linked) {
    if await may_replace_plan(linked) { planner.open(linked) }
  } else {
    toasts.show("The plan in that link couldn't be read. It may have been cut short.", kind: :error)
  }

  // Otherwise a reload would open the link again, over any changes.
  router.replace("?")
}

fn may_replace_plan(take linked: Plan) -> Bool {
  if planner.settled == Plan.example() or planner.settled == linked { return true }
  await dialog.confirm(
    "Open the plan in this link?",
    detail: "It will replace the plan that's saved in this browser.",
    accept: "Open it",
    decline: "Keep mine",
  )
}
