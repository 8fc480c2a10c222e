// A ring goes with each chocolate and each hollow that an arm has claimed.
import shading { Vec2 }
import ../rules/factory { Factory }
import ./belts { Swing }
import ./parts { Part, disc }
import ./shapes { cream }
import ./shot { Time }

pub fn on_chocolates(time: Time, factory: Factory, swings: [Swing]) -> List<Part> {
  factory.arms.filter_map(picker => {
    :fetching(plan) = picker.task else return none
    ring(belts.place_of(time, factory.track, swings, plan.pocket))
  })
}

pub fn on_hollows(time: Time, factory: Factory) -> List<Part> {
  factory.arms.filter_map(picker => {
    plan = try picker.plan()
    box = try factory.berths[plan.berth]
    ring(time.place_on(tick => box.ride.place_of(plan.hollow, tick)))
  })
}

fn ring(middle: Vec2) -> Part { disc(middle, 60, cream).outlined(11) }
