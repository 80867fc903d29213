// The page's address, which names the chosen yard if it's a fresh one.
import browser
import router
import widgets/toasts
import ./fresh { Fresh }
import ./yard_choice { YardChoice }

// What the address asks for, which may be no yard at all.
pub fn asked_for() -> Text? { router.query("yard") }

pub fn linked_yard() -> YardChoice? { :fresh(try Fresh.from_id(try asked_for())) }

// Yards aren't steps in the history, so Back leaves the page from any of them.
pub fn point_to(choice: YardChoice) {
  match choice {
    :fresh(fresh) => router.replace("/?yard={fresh.id()}")
    :washday(_) => if asked_for() is not none { router.replace("/") }
  }
}

pub action copy_link() {
  skip if running

  if await Copier.write("{window.origin}{router.url}") is :copied {
    toasts.show("Link copied", kind: :success)
  } else {
    toasts.show("The link couldn’t be copied. It’s in the address bar.", kind: :error)
  }
}

// This is a port so that a test can refuse.
pub port Copier {
  write(text: Str) within forever -> copied | refused
}

pub data BrowserClipboard {}

pub BrowserClipboard is Copier {
  fn write(self, text: Str) -> Copier.write {
    if await Clipboard.write(text) { :copied } else { :refused }
  }
}
