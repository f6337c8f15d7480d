// One day's people, counted against the seats that were prepaid.
import server/store
import ./standing { Class }
import ./terms { Percent, Seats }

pub type Headcount {
  pub readonly seats: Seats,
  pub readonly full_members: Size = 0,
  pub readonly free_guests: Size = 0,
  pub readonly dormant: Size = 0,
}

pub Headcount is store.Row

pub fn Headcount.new(seats: Seats) -> Headcount { Headcount { seats } }

pub fn Headcount.extra_seats(self) -> Size { max(@full_members - @seats, 0) }
pub fn Headcount.unused_seats(self) -> Size { max(@seats - @full_members, 0) }

// Counts one more person, and returns whether they need an extra seat. So the prepaid seats go to
// the full members who are counted first.
pub fn Headcount.add(edit self, class: Class) -> Bool {
  // Each extra seat is some full member's, and nobody else adds to the bill.
  claim @extra_seats() == (old self).extra_seats() + if result { 1 } else { 0 }
  claim @full_members == old @full_members + if class is :full_member { 1 } else { 0 }
  claim @free_guests == old @free_guests + if class is :free_guest { 1 } else { 0 }
  claim @dormant == old @dormant + if class is :dormant { 1 } else { 0 }
  claim @seats == old @seats
  claim if result { class is :full_member and @full_members > @seats }

  match class {
    :full_member => @full_members += 1
    :free_guest => @free_guests += 1
    :dormant => @dormant += 1
  }

  class is :full_member and @full_members > @seats
}

// How close a count is to the contracted number, from least to most.
pub type Level = below | near | over

pub fn Headcount.level(self, warn_at_percent: Percent) -> Level {
  // No day has an extra seat without being over.
  claim (result is :over) == (@extra_seats() > 0)

  claim (result is :near)
    == (0 < @full_members <= @seats and @full_members >= (@seats * warn_at_percent).ceil_div(100))

  // Even a contract so small that the percentage falls between two seats is near before it's over.
  claim if @full_members == @seats and @seats > 0 { result is :near }

  if @full_members > @seats { return :over }
  if @full_members > 0 and @full_members * 100 >= @seats * warn_at_percent { :near } else { :below }
}

test "a count is near from the percentage up to the contracted number" {
  levels = [0, 8, 9, 10, 11].map(n => Headcount { seats: 10, full_members: n }.level(90))
  expect levels == [:below, :below, :near, :near, :over]
  expect Headcount(0).level(90) is :below
}

test "the seats go to the first full members" {
  var count = Headcount(1), extras = List<Bool>()
  for class in [Class.dormant, :full_member, :free_guest, :full_member, :dormant] {
    extras.push(count.add(class))
  }

  expect extras == [false, false, false, true, false]
  expect count == Headcount { seats: 1, full_members: 2, free_guests: 1, dormant: 2 }
}
