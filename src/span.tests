fn span(start: Minute, end: Minute) -> Span { Span { start, end } }

expect span(10, 20).shared_minutes(span(15, 30)) == 5
expect span(10, 20).shared_minutes(span(20, 30)) == 0
expect span(0, 60).is_near(span(539, 600)) and span(539, 600).is_near(span(0, 60))
expect not span(0, 60).is_near(span(540, 600))

expect span(10, 20).cut_at([15, 3, 12, 15, 10, 20]) == [span(10, 12), span(12, 15), span(15, 20)]
expect span(10, 10).cut_at([10]).is_empty()
