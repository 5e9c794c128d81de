// The made-up lodge that a first visit opens on. Its dates are counted from that day.
import ./rules/boat { Boat, Hours, Seats }
import ./rules/book { Book }
import ./rules/days { Dates, Day }
import ./rules/places { Cabin, CabinId, Id }
import ./rules/request { Language, Party, Request }
import ./rules/terms { Terms }

pub fn empty_lodge() -> Book {
  terms = Terms {
    lodge: "Três Botos Lodge",
    town: "Tefé",
    currency: :usd,
    nightly_rate: 110,
    run_cost: 260,
    shortest_stay: 2,
    hold_days: 3,
  }

  boat = Boat {
    seats: 8,
    daylight: Hours { start: 6 * 60, end: 18 * 60 },
    down: Hours { start: 7 * 60, end: 11 * 60 },
    up: Hours { start: 12 * 60, end: 17 * 60 },
  }

  var cabins = Map<CabinId, Cabin>()
  cabins[1] = Cabin { name: "Arara", beds: 2 }
  cabins[2] = Cabin { name: "Boto", beds: 2 }
  cabins[3] = Cabin { name: "Jaçanã", beds: 3 }
  cabins[4] = Cabin { name: "Tucano", beds: 4 }
  cabins[5] = Cabin { name: "Samaúma", beds: 5 }
  Book(terms, boat, cabins)
}

// The first name in `people` is the one who wrote. A party with no cabin is still waiting.
data Sketch {
  people: Text,
  days: (Int, Int),
  cabin: CabinId? = none,
  language: Language = :english,
  note: Text = "",
}

const sketches: List<Sketch> = [
  Sketch { people: "Maja Lindqvist, Erik Lindqvist", days: (-2, 2), cabin: 1 },
  Sketch {
    people: "Rui Ferreira, Bia Ferreira, Caio, Lia",
    days: (-2, 2),
    cabin: 4,
    language: :portuguese,
  },
  Sketch {
    people: "Ada Okafor, Femi Okafor",
    days: (2, 6),
    cabin: 2,
    note: "Femi is allergic to shellfish.",
  },
  Sketch {
    people: "June Hartley, Tom Reed, Al Moss",
    days: (2, 9),
    cabin: 3,
    note: "Birders, with three tripods.",
  },
  Sketch { people: "Yuki Tanaka, Ren Tanaka", days: (6, 9), cabin: 1 },
  Sketch {
    people: "Jonas Weber, Lena Weber, Mia, Paul, Emil",
    days: (9, 13),
    cabin: 5,
    note: "Emil is four, and needs a small life jacket.",
  },
  Sketch { people: "Giulia Rossi, Marco Rossi", days: (9, 13), cabin: 2 },
  Sketch { people: "Grace Whitfield, Hal Whitfield, Di Cole, Ed Cole", days: (13, 18), cabin: 4 },
  Sketch { people: "Luc Dubois, Anne Dubois", days: (14, 19) },
  Sketch {
    people: "Nora Bell, Sam Bell",
    days: (4, 7),
    note: "It's our tenth anniversary. We could move by a few days.",
  },
  Sketch {
    people: "Camila Souza, Davi Souza, Nina",
    days: (2, 6),
    language: :portuguese,
    note: "Queremos muito ver os botos!",
  },
  Sketch {
    people: "Rosa Quispe, Juan Quispe, Ana, Leo",
    days: (9, 13),
    language: :spanish,
    note: "Bajamos desde Iquitos, sin fecha fija.",
  },
  Sketch { people: "Ingrid Haugen", days: (10, 13), note: "I record frogs, mostly at night." },
  Sketch { people: "Piet de Vries, Saar de Vries, Bram, Fien", days: (14, 17) },
]

fn begin() -> Book {
  var book = empty_lodge()
  book.mark_as_sample()
  book
}

pub fn busy_lodge(today: Day) -> Book {
  var book = begin()
  {
    for sketch in sketches {
      id = book.add(sketch.request(today))
      cabin = sketch.cabin else continue
      book.decide(id, :accept(cabin), today - 20)
      book.mark_reply_sent(id, book.gist_of(id))
    }

    // Luc Dubois has been offered the Whitfields' dates.
    book.decide(9, :offer(1, Dates { arrive: today + 13, leave: today + 18 }), today - 1)
  } catch _ {
    panic("the sample's stays all fit")
  }

  book
}

fn Sketch.request(self, today: Day) -> Request {
  names: List<Text> = @people.split_text(", ").list().map(name => Text(name))
  party = Party {
    name: names[0],
    email: "{names[0].lower_ascii().replace(" ", ".")}@example.com",
    language: @language,
    companions: names[1..],
    note: @note,
  }

  wanted = Dates { arrive: today + @days.0, leave: today + @days.1 }
  Request {
    party,
    guests: names.size,
    wanted,
    received: today - (if @cabin is none { 1 } else { 20 }),
  }
}
