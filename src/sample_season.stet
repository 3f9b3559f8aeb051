// A made-up season, for trying the book out. Each day is counted from the day that it's loaded.
import ../share/money { Fee }
import ../share/sizes { Measure }

pub table Boat | title: Str   | skipper: Str      | length: Measure | beam: Measure | draft: Measure {
  puffin       | "Puffin"     | "Sam Okafor"      | 8.5             | 2.9           | 1.4
  zeezwaluw    | "Zeezwaluw"  | "Femke de Vries"  | 9.8             | 3.2           | 1.6
  belle_ile    | "Belle Île"  | "Yann Le Goff"    | 10.4            | 3.4           | 1.8
  nordlys      | "Nordlys"    | "Sigrid Aas"      | 11.6            | 3.7           | 1.9
  saoirse      | "Saoirse"    | "Niall Brennan"   | 9.1             | 3.0           | 1.5
  halcyon      | "Halcyon"    | "Priya Nair"      | 12.8            | 4.0           | 2.1
  gaviota      | "Gaviota"    | "Iker Etxeberria" | 10.9            | 3.5           | 1.7
  little_auk   | "Little Auk" | "Joan Pascoe"     | 7.3             | 2.5           | 1.1
  sturmvogel   | "Sturmvogel" | "Jonas Brandt"    | 14.2            | 4.3           | 2.3
}

// `away` and `back_early` are about the berth's latest absence.
pub type Event =
  | away(from: Int, to: Int)
  | back_early(day: Int)
  | arrives(boat: Boat, from: Int, to: Int)
  | corrected(boat: Boat, from: Int, to: Int, reason: Text)
  | never_came(boat: Boat, reason: Text)

// Each event comes with the day on which it was written.
pub data SampleBerth {
  name: Text,
  room: (Measure, Measure, Measure),
  fee: Fee,
  holder: Text,
  boat: Text,
  events: List<(Int, Event)> = [],
}

pub const opening_day = -60

pub const berths: List<SampleBerth> = [
  SampleBerth {
    name: "A1",
    room: (9, 3.2, 1.6),
    fee: 24,
    holder: "Morwenna Trevail",
    boat: "Curlew",
    events: [
      (-40, :away(-30, 12)),
      (-27, :arrives(:puffin, -27, -22)),
      (-6, :arrives(:little_auk, -6, -3)),
      (
        -1,
        :corrected(:little_auk, -6, 0, "Weatherbound. She was still there on the evening round."),
      ),
    ],
  },
  SampleBerth {
    name: "A2",
    room: (10, 3.4, 1.8),
    fee: 28,
    holder: "Tom Hendry",
    boat: "Second Wind",
  },
  SampleBerth {
    name: "A3",
    room: (11, 3.6, 2),
    fee: 32,
    holder: "Alice Marsh",
    boat: "Kittiwake",
    events: [
      (-45, :away(-35, 18)),
      (-33, :arrives(:saoirse, -32, -26)),
      (-9, :arrives(:belle_ile, -8, -2)),
      (
        -2,
        :corrected(
          :belle_ile,
          -8,
          -4,
          "Left two days early on the morning tide, says the fuel dock.",
        ),
      ),
      (-2, :arrives(:zeezwaluw, -1, 6)),
      (-2, :arrives(:gaviota, 9, 12)),
      (-1, :back_early(3)),
    ],
  },
  SampleBerth {
    name: "A4",
    room: (11, 3.6, 2),
    fee: 32,
    holder: "Ravi Menon",
    boat: "Monsoon",
    events: [
      (-30, :away(-21, -9)),
      (-19, :arrives(:gaviota, -19, -14)),
      (-12, :back_early(-12)),
      (-5, :away(2, 26)),
    ],
  },
  SampleBerth {
    name: "B1",
    room: (12, 4, 2.2),
    fee: 38,
    holder: "Ingrid Holm",
    boat: "Vesper",
    events: [
      (-25, :away(-14, 9)),
      (-13, :arrives(:zeezwaluw, -13, -9)),
      (-8, :arrives(:gaviota, -6, -3)),
      (-2, :never_came(:gaviota, "Booked by radio, but went on to the next harbor.")),
      (-1, :arrives(:nordlys, 0, 4)),
    ],
  },
  SampleBerth {
    name: "B2",
    room: (12, 4, 2.2),
    fee: 38,
    holder: "Hugh Penrose",
    boat: "Lady Jane",
    events: [
      (-28, :away(-20, 0)),
      (-18, :arrives(:nordlys, -18, -11)),
      (-3, :arrives(:saoirse, -5, -2)),
      (-2, :away(14, 35)),
    ],
  },
  SampleBerth {
    name: "B3",
    room: (13.5, 4.2, 2.4),
    fee: 44,
    holder: "Carmen Ruiz",
    boat: "Alegría",
    events: [
      (-15, :away(-3, 30)),
      (-4, :arrives(:halcyon, -2, 2)),
      (-3, :arrives(:puffin, 5, 7)),
      (-1, :arrives(:belle_ile, 13, 19)),
    ],
  },
  SampleBerth {
    name: "C1",
    room: (16, 4.8, 2.8),
    fee: 56.5,
    holder: "Douglas Kerr",
    boat: "Northern Star",
    events: [
      (-55, :away(-50, 40)),
      (-42, :arrives(:halcyon, -41, -34)),
      (-10, :arrives(:sturmvogel, -7, 4)),
      (-3, :corrected(:sturmvogel, -7, 8, "Waiting for a new water pump.")),
    ],
  },
]
