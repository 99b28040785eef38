// What everyone is sent about a thread, whether or not it's open to them.
import ./patch { Patch }

// While the thread is closed to the viewer, it has no `preview` and no news.
pub data Outline {
  key id: Text,
  patch: Patch,
  is_widened: Bool,
  starter: Text,
  comment_count: Int,
  preview: Preview?,
  has_news: Bool,
}

pub fn Outline.is_open(self) -> Bool { @preview is not none }

// The start of a thread's oldest comment, which is a reply if the starter's has been removed.
pub data Preview { author: Text, gist: Gist }
pub type Gist = words(Text) | held(Patch)
