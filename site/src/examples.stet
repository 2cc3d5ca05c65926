// Made-up trays that show what the page does.
import ./arrange { Level, arranged, in_parallel, in_series }
import ./discharge { Conditions }
import ./paste
import ./project { Project }

pub table Example | label: Str {
  module          | "Second-life 6S4P module"
  strings         | "Two nested strings"
  mixed           | "An LFP cell among NMC"
}

const used_cells = """
  OC-101 2763 44.6
  OC-102 3229 32.2
  OC-103 2741 43.4
  OC-104 3120 39.5
  OC-105 2765 38.1
  OC-106 3168 36.5
  OC-107 3342 34.3
  OC-108 2999 37.5
  OC-109 3560 26.4
  OC-110 3250 34.0
  OC-111 3040 38.1
  OC-112 2948 39.2
  OC-113 3077 39.1
  OC-114 2480 58.4
  OC-115 2644 48.4
  OC-116 2722 43.3
  OC-117 2711 44.2
  OC-118 2857 21.7
  OC-119 3713 23.9
  OC-120 3197 30.3
  OC-121 2960 41.6
  OC-122 3001 39.7
  OC-123 3042 34.2
  OC-124 3138 33.0
  OC-125 3413 28.7
  OC-126 3164 35.1
  """

const large_cells = """
  CJ-201 4979 19.2
  CJ-202 4990 20.0
  CJ-203 5053 20.9
  CJ-204 4784 20.2
  CJ-205 4934 21.5
  CJ-206 5144 18.4
  CJ-207 4883 22.0
  CJ-208 4818 21.9
  CJ-209 4794 20.5
  CJ-210 4507 23.0
  CJ-211 4892 23.8
  CJ-212 4985 22.2
  CJ-213 4937 21.9
  CJ-214 4794 23.2
  CJ-215 5176 18.3
  CJ-216 4583 27.3
  CJ-217 4809 23.4
  CJ-218 4960 18.4
  """

const mixed_cells = """
  NMC-01 3010 31.2
  NMC-02 2965 33.0
  NMC-03 3042 30.4
  NMC-04 2988 32.1
  LFP-01 3105 18.9 3.2
  NMC-05 2931 34.6
  NMC-06 3003 31.8
  """

pub fn Example.project(self) -> Project {
  match self {
    :module => built(used_cells, [in_parallel(4), in_series(6)], Conditions { load: 12.0 })
    :strings => built(large_cells, [in_parallel(2), in_series(4), in_parallel(2)], Conditions {
      load: 20.0,
      limit: 10,
    })
    :mixed => built(mixed_cells, [in_parallel(3), in_series(2)], Conditions { load: 6.0 })
  }
}

fn built(measurements: Str, levels: [Level], conditions: Conditions) -> Project {
  tray = paste.read_tray(measurements, paste.Defaults {}).tray
  Project { bench: arranged(tray, levels) else panic("an example has enough cells"), conditions }
}

expect Example.all.map(example => example.project().bench.spares().size) == [2, 2, 1]
