// What stands in for a held comment's words, in a thread, the list or a quotation.
import icons { Icon }
import ../../share/patch { Patch }

pub view HeldNotice(hold: Patch) {
  <Icon name={icons.eye_off}/>" Held as a possible spoiler · {hold.label()}"
}
