// What's under a spot on the board, as the house is drawn just now.
import vectors { vec2 }
import ../game
import ../rules/frame { Bar }
import ./hand { Hand, Thing }
import ./pose { Spot, box_near }
import ./tags { tag_reach, tag_spot }

// A gumdrop wins over the braces that meet at it, and is easy to hit where there are none.
const gumdrop_core = 28.0
const brace_reach = 20.0
const gumdrop_reach = 48.0

// An "eat me" tag wins over all of those, apart from a gumdrop that's drawn on top of it.
const gumdrop_radius = 17.0

// The mark under a loose gumdrop is part of it, just as far across and down as sweets.css draws it.
const mark_reach: Spot = vec2(20.0, 32.0)
const phone_scale = 1.3

// A hand that has begun a brace can only point at a gumdrop.
pub fn thing_at(spot: Spot, hand: Hand) -> Thing {
  if hand.anchor is none and brace_at(spot) is some(brace) { return :brace(brace) }
  if game.pose.gumdrop_near(spot, gumdrop_reach) is some(joint) {
    :gumdrop(joint)
  } else {
    :nothing
  }
}

pub fn brace_at(spot: Spot) -> Bar? {
  if tag_at(spot) is some(brace) { return brace }
  if game.pose.gumdrop_near(spot, gumdrop_core) is not none or is_on_mark(spot) { return none }
  game.pose.bar_near(game.bracing.braces, spot, brace_reach)
}

fn tag_at(spot: Spot) -> Bar? {
  if game.pose.gumdrop_near(spot, gumdrop_radius) is not none { return none }
  centers = game.wasted.map(brace => tag_spot(brace, game.bracing.house, game.pose))
  box_near(centers, spot, tag_reach).map(at => game.wasted[at])
}

fn is_on_mark(spot: Spot) -> Bool {
  if game.marked_loose.is_empty() { return false }
  reach = mark_reach * if Window.matches_media("(max-width: 36rem)") { phone_scale } else { 1.0 }
  game.marked_loose.any(joint => {
    offset = spot - game.pose.spots[joint]
    offset.x.abs() <= reach.x and 0.0 <= offset.y <= reach.y
  })
}
