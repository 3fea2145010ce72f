import ../rules/bumps { Bump, Kind }

const middling = Habits { spread: 5, curl: 5, reach: 5, forking: 5, palm: 5 }

fn grown(
  habits: Habits = middling,
  weekly: u8 = 80,
  lick: Lick = :bare,
  quirks: List<Quirk> = [],
) -> Antler {
  var antler = Antler(habits, 7, quirks)
  for _ in 0..summer_weeks { antler.grow(weekly, Diet { pasture: :fell, lick }) }
  antler
}

fn quirked(kind: Kind, strength: grazing.Percent) -> Antler {
  bump = Bump { year: 1, week: 3, side: :left, kind, cause: :bough }
  grown(quirks: [Quirk { bump, strength }])
}

// How much two beams differ, at the joint where they differ most.
fn difference(one: Antler, other: Antler) -> F64 {
  theirs = shape_of(other).limbs[0].joints
  var most = 0.0
  for index, joint in shape_of(one).limbs[0].joints {
    most =
      max(most, joint.at.distance(theirs[index].at) + (joint.radius - theirs[index].radius).abs())
  }

  most
}

test "a beam's length follows its weight, and salt stretches it" {
  // 80 g in the first week is 0.9 * 80^0.76 cm.
  expect shape_of(grown(), weeks: 1.0).beam_length().is_near(25.15, 0.01)
  expect shape_of(grown(), weeks: 0.5).beam_length().is_near(12.58, 0.01)
  expect shape_of(grown(lick: :salt), weeks: 1.0).beam_length().is_near(29.68, 0.01)
}

test "a wide habit gives a wider antler, and a curled one turns further in" {
  widths =
    [1, 5, 9].map(spread => shape_of(grown(habits: Habits { ..middling, spread })).extent().0)
  expect widths[0] < widths[1] < widths[2]
  tips = [1, 9].map(
    curl => shape_of(grown(habits: Habits { ..middling, curl })).limbs[0].joints.last()?.heading
      else 0.0
  )
  expect tips[0] > 0.0 > tips[1]
}

test "every kind of quirk shows, and shows less as it fades" {
  for kind in Kind.all {
    shown = [100, 90, 50, 10].map(strength => difference(quirked(kind, strength), grown()))
    expect shown[0] > shown[1] > shown[2] > shown[3] > 0.2
  }
}

test "a quirk appears in its own week, where the tip then was" {
  antler = quirked(:kink, 100)
  expect shape_of(antler, weeks: 3.0).marks.is_empty()
  tip = shape_of(antler, weeks: 3.0).limbs[0].joints.last()?.at
  expect shape_of(antler).marks.map(mark => some(mark.at)) == [tip]
}

test "bone that has grown stays where it is" (habits: Habits, weekly: u8, week: grazing.Week) {
  antler = grown(habits: habits, weekly: weekly)
  whole = shape_of(antler)
  for index, limb in shape_of(antler, weeks: F64(week)).limbs {
    for at, joint in limb.joints { expect joint.at == whole.limbs[index].joints[at].at }
  }
}

test "every tip is hard by the end of the summer" {
  expect shape_of(grown(), weeks: 11.5).limbs.any(limb => limb.is_soft)
  expect not shape_of(grown()).limbs.any(limb => limb.is_soft)
}
