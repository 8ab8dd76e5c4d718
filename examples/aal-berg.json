{
  "date": "2027-03-13",
  "stops": [
    {"name": "Aal", "walks": {"1": 4},
     "arrivals": [{"train": "IC 1", "time": "08:00", "platform": "1", "from": "Noord"}]},
    {"name": "Berg", "walks": {"2": 3},
     "departures": [{"train": "IC 13", "time": "08:51", "platform": "2", "to": "Zuid"}]}
  ],
  "roads": [{"from": "Aal", "to": "Berg", "minutes": 40}],
  "buses": [{"name": "101", "seats": 50, "depot": "Aal", "from": "05:00", "until": "23:00"}],
  "travelers": [{"from": "Aal", "to": "Berg", "rail_minutes": 20, "off_trains": {"IC 1": 45}}]
}
