// How long a walk's steps are, in millimeters.
part of walk

// The length of a step. The first is step 0.
pub fn Walk.stride(self, step: Int) -> Int { @footfalls[step + 1] - @footfalls[step] }

// The length of the step that takes the dancers to a place.
pub fn Walk.stride_into(self, along: Size) -> Int {
  behind = @footfalls.partition_point(footfall => footfall < along)
  if 0 < behind < @footfalls.size { @stride(behind - 1) } else { 0 }
}

// Whether `stride` is the longest of the steps that cover any of the way from one place to another.
pub spec fn Walk.has_longest(self, stride: Int, from: Int, to: Int) -> Bool {
  (every step in 0..@footfalls.size - 1 {
    @footfalls[step + 1] <= from or to <= @footfalls[step] or length_of(@footfalls, step) <= stride
  })
    and (stride == 0 or any step in 0..@footfalls.size - 1 {
      from < @footfalls[step + 1]
        and @footfalls[step] < to
        and length_of(@footfalls, step) == stride
    })
}

pub fn Walk.stride_between(self, from: Size, to: Size) -> Int {
  claim @has_longest(result, from, to)

  var longest = 0
  for step in 0..@footfalls.size - 1 {
    if @footfalls[step] < to and from < @footfalls[step + 1] {
      longest = max(longest, @stride(step))
    }
  }

  longest
}

pub spec fn Walk.keeps_within(self, stride: Int) -> Bool {
  every step in 1..@footfalls.size { @footfalls[step] - @footfalls[step - 1] <= stride }
}

pub spec fn Walk.takes_a_step_of(self, stride: Int) -> Bool {
  any step in 1..@footfalls.size { @footfalls[step] - @footfalls[step - 1] == stride }
}

pub fn Walk.longest_stride(self) -> Int {
  claim @keeps_within(result)
  claim result == 0 or @takes_a_step_of(result)

  var longest = 0
  for step in 0..@footfalls.size - 1 { longest = max(longest, @stride(step)) }
  longest
}
