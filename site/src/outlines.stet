// The threads' patches, drawn over a board.
import ../../share/outline { Outline }
import ../../share/patch { Patch }
import ./board { Frame }
import ./talk

// `dragged` is a patch that the pointer is still choosing.
pub view Outlines(chat: talk.talk, dragged: Patch?) {
  for outline in chat.all {
    is_singled_out = outline.id == chat.pointed_id or chat.current?.id == outline.id
    if not chat.shows_outlines and not is_singled_out { continue }
    <Frame
      area={outline.patch}
      class="outline {tone(outline)}"
      data-singled-out={if is_singled_out { "" }}
    >
      if chat.choice is none {
        <button
          class="plain pin"
          style.--place={place_at_corner(chat.all, outline)}
          tabindex="-1"
          aria-label="Go to conversation {chat.letter_of(outline)}"
          on.click={chat.visit(outline.id)}
        >
          {chat.letter_of(outline)}
        </button>
      }
    </Frame>
  }
  if (dragged else chat.chosen) is some(area) {
    <Frame area={area} class="chosen"></Frame>
  }
}

pub fn tone(outline: Outline) -> Literal {
  if outline.is_open() { "open" } else { "waiting" }
}

// Pins that share a corner stand in a row.
fn place_at_corner(all: [Outline], outline: Outline) -> Int {
  corner = (outline.patch.top, outline.patch.left)
  all.count(other => other.id < outline.id and (other.patch.top, other.patch.left) == corner)
}
