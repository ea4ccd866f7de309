// Small drawings that several screens share.
import ../world/vector { Vector }
import ../world/voice { Voice }

// The `points` of an SVG polyline.
pub fn polyline(points: [Vector]) -> Text {
  points.map(point => "{point.x.to_fixed(1)},{point.y.to_fixed(1)}").join(" ")
}

table outline(voice: Voice) -> Literal {
  :church_bell             => "M-17 10V-11L-10-28-3-11V10ZM-17-11H-3M-3-6H12L18 1V10H-3M-10-28V-36M-13-33H-7M-10 10V3M4 2V5M11 2V5"
  :chapel_bell             => "M-11 10V-2L0-12 11-2V10ZM0-12V-23M-4-19H4M-3 10V3Q0-2 3 3V10"
  :school_bell             => "M-18 10V-1L-13-7H13L18-1V10ZM-4-7V-13L0-18 4-13V-7M-11 2V5M11 2V5M0 10V2"
  :mill                    => "M-9 10-5-10H5L9 10ZM-14-26 14 2M14-26-14 2M-14-26-9-30-1-18M14-26 18-21 6-13M0 10V4"
  :fiddle                  => "M-15 10V-5L0-18 15-5V10ZM8-11V-19H12V-8M-4 10V1H4V10M15-3H25M18-3V4H24V-3M10-23Q6-27 11-30"
  :sleigh                  => "M-16-13Q-16 3-8 3H8Q14 3 14-8 9-8 7-3H-3Q-7-13-16-13ZM-16 9H12Q20 9 20 2 20 9 12 9M-7 3V9M7 3V9"
  :snow_step or :road_step => ""
}

// Whatever makes a sound, in a few strokes of ink, around (0, 0).
pub view Emblem(voice: Voice) {
  <path class="emblem emblem-{voice.name}" d={outline(voice)}/>
}

// How to know it by ear.
pub fn signature(voice: Voice) -> Text {
  if voice.bell is some(bell) { return "{bell.strokes} strokes" }
  match voice {
    :mill => "creaks"
    :fiddle => "a fiddle"
    :sleigh => "on a road"
    else => "underfoot"
  }
}
