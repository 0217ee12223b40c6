// The pot that's being planned. It's this tab's own, and isn't saved until it's kept.
import ../rules/draft { Draft }
import ../rules/form { Form }
import ../rules/plans { Plan }
import ../rules/pot { Feature }
import ../rules/serving { Room }
import ../rules/sizing { Sizing, Way }
import ../rules/unit { Unit }

pub var current = Draft()

pub live served = serving.serves(@current.pot, @current.room)

// `found` is none if there was no amount to size to.
pub data Outcome { way: Way, found: Sizing? }

// The last sizing, and the draft as it left it.
var last_sizing: (Outcome, Draft)? = none

// What a sizing found is only true until something is changed.
pub live outcome: Outcome? = if @last_sizing is some((said, left)) and left == @current {
  said
} else {
  none
}

pub fn open(plan: Plan) { @current = Draft.of(plan) }

pub fn choose_form(shape: Form) { @current.choose_form(shape) }

pub fn slide(feature: Feature, size: Int) { @current.slide(feature, size) }

pub fn leave_room(room: Room) { @current.room = room }

pub fn choose_unit(chosen: Unit) { @current.choose_unit(chosen) }

pub fn type_amount(typed: Str) { @current.typed = typed }

pub fn size(way: Way) {
  found = @current.size(way)
  @last_sizing = (Outcome { way, found }, @current)
}
