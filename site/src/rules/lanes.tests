import ./helpers { span }
import ./sketches { StaySketch }

expect lanes_for([span("04-11", "04-20"), span("04-01", "04-10"), span("04-10", "04-12")])
  == [0, 0, 1]

test "spans that share a day never share a lane" (sketches: List<StaySketch>) {
  spans = sketches.map(it => it.span())
  lanes = lanes_for(spans)
  for i in 0..spans.size {
    for j in 0..i {
      expect lanes[i] != lanes[j] or spans[i].overlap(spans[j]) is none
    }
  }
}
