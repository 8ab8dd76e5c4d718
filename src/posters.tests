import ./samples { express, plan_with, small_day, stopping }

fn sample_posters() -> List<Text> {
  poster_pages(plan_with(small_day(), [[express(485)], [stopping(485)]]))
}

test "each stop has a poster for each way that buses can leave it" {
  expect sample_posters().map(text => Text(text.lines()[0].trim_prefix("REPLACEMENT BUSES from ")))
    == ["Aal to Cuijk", "Berg to Cuijk", "Berg to Aal", "Cuijk to Aal"]
}

test "an end's poster shows the trains on both sides of each bus" {
  expect sample_posters()[0] == """
    REPLACEMENT BUSES from Aal to Cuijk
    No trains between Aal and Cuijk, Saturday 2027-03-13
    ====================================================

    Train arriving         Leaves  Bus       Arrives  Onward from Cuijk
    08:00 IC 1 from Noord  08:05   Express   08:25    08:29 IC 11 to Zuid, platform 4
                                                      08:40 SPR 15 to Oost, platform 4

    08:00 IC 1 from Noord  08:05   Stopping  08:31    08:40 SPR 15 to Oost, platform 4
                                                      09:05 IC 13 to Zuid, platform 5

    Stopping buses also call at   After
    Berg                         10 min

    Extra journey time to  Average    Up to
    Zuid via Cuijk          +6 min  +36 min
    Berg                   +10 min  +10 min

    """
}

test "a stop on the way shows only the stopping buses, at its own times" {
  expect sample_posters()[1].ends_with("""
    ====

    Leaves  Bus       Arrives  Onward from Cuijk
    08:16   Stopping  08:31    08:40 SPR 15 to Oost, platform 4
                               09:05 IC 13 to Zuid, platform 5

    Extra journey time to  Average    Up to
    Cuijk                  +14 min  +14 min

    """)
}

test "a poster says so if there are no buses, or several at once" {
  expect sample_posters()[3].ends_with("\nNo buses are planned.\n")
  doubled = poster_pages(plan_with(small_day(), [[express(485)], [express(485)]]))
  expect doubled[0].contains("08:05   Express, 2 buses  08:25")
}
