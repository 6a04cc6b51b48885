import ./fixtures { profile_of, trace_of }
import ./plot { Mark }
import ./range { Range }

test "a stall is a full bar in a shaded band, and the input's name is escaped" {
  profile = profile_of(trace_of([(0, 60), (50, 60)]), 1, 85)
  marks = [Mark { offset: 84, line: 1200 }]
  picture = draw(Chart { profile, marks, suspects: [Range { from: 58, to: 60 }] }, "<a&b>.csv")
    .replace("\"", "'")
  expect picture.contains("<rect x='680' y='56' width='10' height='240' fill='#b5341f'/>")
  expect picture.contains("<rect x='668' y='56' width='24' height='240' fill='#fde3b4'/>")
  expect picture.contains(">0.50 s<") and picture.contains(">line 1,200<")
  expect picture.contains("&lt;a&amp;b&gt;.csv")
}
