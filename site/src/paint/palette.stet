// The colors of each time of day.
import ../rules/pool { Light }

pub data Color { red: F64, green: F64, blue: F64 }

pub fn rgb(hex: Int) -> Color {
  Color { red: F64(hex >> 16), green: F64((hex >> 8) & 255), blue: F64(hex & 255) }
}

pub fn Color.mix(self, other: Color, share: F64) -> Color {
  Color {
    red: @red + (other.red - @red) * share,
    green: @green + (other.green - @green) * share,
    blue: @blue + (other.blue - @blue) * share,
  }
}

pub fn Color.css(self, alpha: F64 = 1.0) -> Text {
  "rgb({@red.round()} {@green.round()} {@blue.round()} / {alpha.to_fixed(3)})"
}

pub data Palette {
  horizon: Color,
  sky: Color,
  zenith: Color,
  sun: Color,
  sun_height: F64,
  leaf: Color,
  bark: Color,
  shallows: Color,
  deep: Color,
  has_stars: Bool = false,
}

pub fn of(light: Light) -> Palette {
  match light {
    :afternoon => Palette {
      horizon: rgb(0xfff0bd),
      sky: rgb(0xb5e3dc),
      zenith: rgb(0x5cb2d6),
      sun: rgb(0xfffbe6),
      sun_height: 560.0,
      leaf: rgb(0x3f9b55),
      bark: rgb(0x74503a),
      shallows: rgb(0x1f8f8c),
      deep: rgb(0x08323f),
    }
    :sunset => Palette {
      horizon: rgb(0xffdf8a),
      sky: rgb(0xffac7d),
      zenith: rgb(0xb8719f),
      sun: rgb(0xfff4cf),
      sun_height: 190.0,
      leaf: rgb(0x4f8443),
      bark: rgb(0x66392e),
      shallows: rgb(0x277a80),
      deep: rgb(0x0d2a3d),
    }
    :dusk => Palette {
      horizon: rgb(0xf7a889),
      sky: rgb(0xa27fbb),
      zenith: rgb(0x3b3f85),
      sun: rgb(0xfdf1dc),
      sun_height: 330.0,
      leaf: rgb(0x2f7462),
      bark: rgb(0x4b3038),
      shallows: rgb(0x22607c),
      deep: rgb(0x0a1d36),
      has_stars: true,
    }
    :night => Palette {
      horizon: rgb(0x6d9fb8),
      sky: rgb(0x365c94),
      zenith: rgb(0x172452),
      sun: rgb(0xf3f7ff),
      sun_height: 540.0,
      leaf: rgb(0x256a61),
      bark: rgb(0x3b2e3c),
      shallows: rgb(0x174b68),
      deep: rgb(0x050f22),
      has_stars: true,
    }
  }
}
