// A somersault that was just tried, whether or not it came off. The page acts it out and describes
// it.
import ./acrobat { Who }
import ./geometry { Direction }
import ./jacks { has_pretend_jack }
import ./plan { Plan }
import ./position { Pose, Position }

pub data Attempt { direction: Direction, before: Position, after: Position }

pub fn Attempt.new(plan: Plan, before: Position, direction: Direction) -> Attempt {
  Attempt { direction, before, after: before.tumbled(plan, direction) }
}

pub fn Attempt.way(self, who: Who) -> Direction {
  if who == :nora { @direction } else { @before.copied(@direction) }
}

pub fn Attempt.is_completed(self, who: Who) -> Bool { who.twin(@before) != who.twin(@after) }

pub fn Attempt.description(self, plan: Plan) -> Text {
  Who.all.map(who => "{who.title} {@outcome(who, plan)}.").join(" ")
}

fn Attempt.outcome(self, who: Who, plan: Plan) -> Text {
  way = @way(who)
  if @is_completed(who) {
    return "tumbles {way.name} onto {resting_on(who, who.twin(@after).pose)}"
  }

  ahead = who.twin(@before).square.step(way)
  tile = plan.tile(ahead) else return "bumps into the wall"
  if tile.role == :furniture { return "bumps into the {tile.label.lower_ascii()}" }
  if has_pretend_jack(plan, @before.mirror, ahead) {
    return "bumps into the pretend jack-in-the-box"
  }

  "bumps into {who.their} twin"
}

pub fn resting_on(who: Who, pose: Pose) -> Text { "{who.their} {pose.name}" }
