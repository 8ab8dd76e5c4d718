{
  "date": "2027-03-13",
  "margin": 2,
  "stops": [
    {
      "name": "Zwolle",
      "walks": {"3": 6, "5": 5, "6": 4, "7": 4},
      "arrivals": [
        {"train": "IC 524", "time": "08:13", "platform": "5", "from": "Groningen"},
        {"train": "IC 726", "time": "08:43", "platform": "5", "from": "Groningen"},
        {"train": "IC 528", "time": "09:13", "platform": "5", "from": "Groningen"},
        {"train": "IC 730", "time": "09:43", "platform": "5", "from": "Groningen"},
        {"train": "IC 1824", "time": "08:10", "platform": "3", "from": "Leeuwarden"},
        {"train": "IC 1828", "time": "09:10", "platform": "3", "from": "Leeuwarden"}
      ],
      "departures": [
        {"train": "IC 721", "time": "08:45", "platform": "7", "to": "Groningen"},
        {"train": "IC 523", "time": "09:15", "platform": "7", "to": "Groningen"},
        {"train": "IC 725", "time": "09:45", "platform": "7", "to": "Groningen"},
        {"train": "IC 527", "time": "10:15", "platform": "7", "to": "Groningen"},
        {"train": "IC 729", "time": "10:45", "platform": "7", "to": "Groningen"},
        {"train": "IC 531", "time": "11:15", "platform": "7", "to": "Groningen"},
        {"train": "IC 1823", "time": "09:18", "platform": "6", "to": "Leeuwarden"},
        {"train": "IC 1827", "time": "10:18", "platform": "6", "to": "Leeuwarden"},
        {"train": "IC 1831", "time": "11:18", "platform": "6", "to": "Leeuwarden"}
      ]
    },
    {"name": "Wijhe"},
    {"name": "Olst"},
    {
      "name": "Deventer",
      "walks": {"1": 2, "4": 4},
      "arrivals": [
        {"train": "IC 3618", "time": "08:15", "platform": "4", "from": "Arnhem"},
        {"train": "IC 3620", "time": "08:45", "platform": "4", "from": "Arnhem"},
        {"train": "IC 3622", "time": "09:15", "platform": "4", "from": "Arnhem"},
        {"train": "IC 3624", "time": "09:45", "platform": "4", "from": "Arnhem"}
      ],
      "departures": [
        {"train": "IC 3627", "time": "08:45", "platform": "1", "to": "Arnhem"},
        {"train": "IC 3629", "time": "09:15", "platform": "1", "to": "Arnhem"},
        {"train": "IC 3631", "time": "09:45", "platform": "1", "to": "Arnhem"},
        {"train": "IC 3633", "time": "10:15", "platform": "1", "to": "Arnhem"},
        {"train": "IC 3635", "time": "10:45", "platform": "1", "to": "Arnhem"},
        {"train": "IC 3637", "time": "11:15", "platform": "1", "to": "Arnhem"}
      ]
    }
  ],
  "roads": [
    {"from": "Zwolle", "to": "Wijhe", "minutes": 20},
    {"from": "Wijhe", "to": "Olst", "minutes": 10},
    {"from": "Olst", "to": "Deventer", "minutes": 16},
    {"from": "Zwolle", "to": "Deventer", "minutes": 38, "minutes_back": 40},
    {"from": "Garage Raalte", "to": "Zwolle", "minutes": 22},
    {"from": "Garage Raalte", "to": "Deventer", "minutes": 24}
  ],
  "buses": [
    {"name": "101", "seats": 50, "depot": "Garage Raalte", "from": "07:30", "until": "12:30"},
    {"name": "102", "seats": 50, "depot": "Garage Raalte", "from": "07:30", "until": "12:30"},
    {"name": "103", "seats": 50, "depot": "Garage Raalte", "from": "07:30", "until": "12:30"},
    {"name": "104", "seats": 50, "depot": "Garage Raalte", "from": "07:30", "until": "12:30"},
    {"name": "105", "seats": 50, "depot": "Garage Raalte", "from": "07:30", "until": "12:30"},
    {"name": "106", "seats": 50, "depot": "Garage Raalte", "from": "07:30", "until": "12:30"},
    {"name": "107", "seats": 50, "depot": "Garage Raalte", "from": "07:30", "until": "12:30"},
    {"name": "201", "seats": 80, "depot": "Zwolle", "from": "08:00", "until": "12:00"},
    {"name": "202", "seats": 80, "depot": "Zwolle", "from": "08:00", "until": "12:00"},
    {"name": "301", "seats": 35, "depot": "Deventer", "from": "08:00", "until": "12:00"},
    {"name": "302", "seats": 35, "depot": "Deventer", "from": "08:00", "until": "12:00"}
  ],
  "travelers": [
    {"from": "Zwolle", "to": "Deventer", "rail_minutes": 30, "onward_to": "Arnhem",
     "off_trains": {"IC 524": 25, "IC 726": 30, "IC 528": 35, "IC 730": 30, "IC 1824": 10}},
    {"from": "Zwolle", "to": "Deventer", "rail_minutes": 30,
     "off_trains": {"IC 524": 20, "IC 726": 30, "IC 528": 110, "IC 730": 25, "IC 1828": 45}},
    {"from": "Zwolle", "to": "Wijhe", "rail_minutes": 15,
     "off_trains": {"IC 524": 5, "IC 726": 4, "IC 528": 8, "IC 730": 6}},
    {"from": "Olst", "to": "Deventer", "rail_minutes": 8,
     "at_stop": {"08:45": 6, "09:15": 9, "09:45": 14, "10:15": 8}},
    {"from": "Deventer", "to": "Zwolle", "rail_minutes": 26, "onward_to": "Groningen",
     "off_trains": {"IC 3618": 15, "IC 3620": 25, "IC 3622": 30, "IC 3624": 30}},
    {"from": "Deventer", "to": "Zwolle", "rail_minutes": 26,
     "off_trains": {"IC 3618": 20, "IC 3620": 30, "IC 3622": 35, "IC 3624": 40}},
    {"from": "Deventer", "to": "Olst", "rail_minutes": 9,
     "off_trains": {"IC 3618": 3, "IC 3620": 4, "IC 3622": 5, "IC 3624": 5}},
    {"from": "Wijhe", "to": "Zwolle", "rail_minutes": 11,
     "at_stop": {"08:45": 7, "09:15": 10, "09:45": 12, "10:15": 9}}
  ]
}
