// What the page calls the parts of a pack, and how it explains a range or a refusal.
import json { Json }
import ./circuit { Fault }
import ./discharge { Amps, Percent }
import ./figures
import ./layout { Group }
import ./rating { Rating }
import ./screening { Bounds, Reason }

// What each field allows. A type's own message only shows when a form is sent, so the page says
// these itself.
pub const load_rule = own_message<Amps>()
pub const limit_rule = own_message<Percent>()
pub const least_capacity_rule = "The least capacity has to be from 1 to 2,000,000 mAh."
pub const most_resistance_rule = "The most resistance has to be from 0.01 to 100,000 mΩ."
pub const typed_voltage_rule = "The nominal voltage has to be from 0.5 to 100 V."
pub const count_rule = "Give each level a count from 1 to 1,000."

// What a measurement allows. Each of these follows the line or the cell that breaks it.
pub const capacity_rule = "the capacity has to be from 1 mAh to 2,000 Ah."
pub const resistance_rule = "the resistance has to be from 0.01 mΩ to 100 Ω."
pub const nominal_rule = "the nominal voltage has to be from 0.5 V to 100 V."

// The message in a number type's `where`, which only a reader that refuses a value hands over.
fn own_message<T: Json + Owned>() -> Text {
  _ = json.decode<T>("-1") catch error { return error.reason.unquoted() }
  panic("the type allows a negative number")
}

// A group goes by its position, such as "S2".
pub fn group_name(pack: Group, number: Int) -> Text {
  route = pack.find(:group(number)) else return "a group"
  if route.is_empty() { "Pack" } else { pack.position(route) }
}

// What a group is made of, as in "4 in parallel".
pub fn makeup(group: Group) -> Text {
  if group.parts.is_empty() {
    "empty, in {group.wiring.name}"
  } else {
    "{group.parts.size} in {group.wiring.name}"
  }
}

pub fn explain(fault: Fault, pack: Group) -> Text {
  match fault {
    :empty(number) => "{group_name(pack, number)} is empty. Put a cell in it, or remove it."
    :mismatch(number, nominals) => {
      var by_voltage = Map<Int, List<Text>>()
      for index, millivolts in nominals {
        by_voltage.get_or_insert(millivolts, []).push(branch_name(pack, number, index))
      }

      sides =
        by_voltage.map((millivolts, names) => "{figures.volts(millivolts)} ({some_of(names)})")
      "{group_name(pack, number)} has {sides.join(" in parallel with ")}."
    }
  }
}

// One of a group's parts. A cell goes by its serial number.
pub fn branch_name(pack: Group, number: Int, index: Size) -> Text {
  route = (pack.find(:group(number)) else panic("the group is in the pack")) + [index]
  if pack.part_at(route) is some(:cell(serial)) { serial } else { pack.position(route) }
}

// Why a cell is rejected, as in "under 2500 mAh, by hand".
pub fn reasons(all: [Reason]) -> Text {
  all
    .map(reason => match reason {
      :under(least) => "under {figures.thousandths(least)} mAh"
      :over(most) => "over {figures.thousandths(most)} mΩ"
      :by_hand => "by hand"
    })
    .join(", ")
}

pub fn bounds_in_force(bounds: Bounds) -> Text {
  var set = List<Text>()
  if bounds.least_capacity is some(least) { set.push("at least {figures.thousandths(least)} mAh") }
  if bounds.most_resistance is some(most) { set.push("at most {figures.thousandths(most)} mΩ") }
  "Bounds for a cell: {if set.is_empty() { "none" } else { set.join(", and ") }}."
}

pub fn capacity_and_spreads(pack: Rating) -> Text {
  capacity = "The pack has {figures.thousandths(pack.capacity)} mAh"
  (some(of_capacity), some(of_resistance)) =
    (pack.capacity_spread, pack.resistance_spread) else return "{capacity}."
  "{capacity}, with spreads of {figures.percent(of_capacity)} in capacity and {figures.percent(of_resistance)} in resistance."
}

pub fn left_the_pack(serials: [Text]) -> Text {
  if serials is [only] { return "{only} is rejected, and has left the pack." }
  "{serials.size} cells are rejected, and have left the pack: {serials.join(", ")}."
}

// Lists up to three names, and counts the rest.
pub fn some_of(names: [Text]) -> Text {
  if names.size <= 3 {
    names.join(", ")
  } else {
    "{names[..2].join(", ")} and {names.size - 2} more"
  }
}
