// The colors of a globe. Every sky is dark enough for snow to show against it.
import ../city { City }

pub data Theme {
  // These go from the top of the sky down to the horizon.
  sky: List<Text>,
  haze: Text,
  masonry: List<Text>,
  lacquer: Text,
  has_aurora: Bool = false,
}

// These are midnight, dusk, the northern lights, first light and a red sunset.
const themes: List<Theme> = [
  Theme {
    sky: ["#070f2e", "#14306a", "#2f62a3", "#7fb0d6"],
    haze: "#1d3c75",
    masonry: ["#27304f", "#6b4048", "#2c4b5c", "#6d5a4c"],
    lacquer: "#7d1f2a",
  },
  Theme {
    sky: ["#171445", "#472a75", "#b04f7c", "#f7a672"],
    haze: "#5b3070",
    masonry: ["#2c2447", "#63304a", "#2f3a5c", "#6a4747"],
    lacquer: "#1d4d5c",
  },
  Theme {
    sky: ["#040f20", "#08283f", "#10525f", "#58a596"],
    haze: "#0f3d4d",
    masonry: ["#1d2b3d", "#71363a", "#35405e", "#75603c"],
    lacquer: "#643a20",
    has_aurora: true,
  },
  Theme {
    sky: ["#102449", "#2b5683", "#7f8ba6", "#f3b987"],
    haze: "#44597f",
    masonry: ["#2a3350", "#74423c", "#2b4a50", "#5d4a5c"],
    lacquer: "#1c5238",
  },
  Theme {
    sky: ["#140c2a", "#37184a", "#7e2f4c", "#e58746"],
    haze: "#4a1f45",
    masonry: ["#251d38", "#5a2c34", "#25394a", "#5c4336"],
    lacquer: "#232f6b",
  },
]

pub fn Theme.of(city: City) -> Theme { themes[Int(city.seed >> 8) % themes.size] }
