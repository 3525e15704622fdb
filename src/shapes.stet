// SVG's shapes. Each takes its look from a class in style.html, and its colour from its group.
import markup

pub type Colour = blue | green | amber | violet | teal | brown | olive | red | ink

fn px(value: F64) -> Text { value.to_fixed(1) }

pub fn rect(class: Str, x: F64, y: F64, width: F64, height: F64) -> Html {
  "<rect class='{class}' x='{px(x)}' y='{px(y)}' width='{px(width)}' height='{px(height)}'/>"
}

pub fn line(class: Str, x1: F64, y1: F64, x2: F64, y2: F64) -> Html {
  "<line class='{class}' x1='{px(x1)}' y1='{px(y1)}' x2='{px(x2)}' y2='{px(y2)}'/>"
}

pub fn ring(x: F64, y: F64) -> Html { "<circle class='ring' cx='{px(x)}' cy='{px(y)}' r='4'/>" }

pub fn cross(x: F64, y: F64) -> Html {
  Html.join([
    line("bold", x - 4.0, y - 4.0, x + 4.0, y + 4.0),
    line("bold", x - 4.0, y + 4.0, x + 4.0, y - 4.0),
  ])
}

// `y` is the middle of the text's height.
pub fn label(class: Str, x: F64, y: F64, text: Str) -> Html {
  "<text class='{class}' x='{px(x)}' y='{px(y + 4.0)}'>{text}</text>"
}

// Reads upward from `y`, centred on `x`.
pub fn upright_label(class: Str, x: F64, y: F64, text: Str) -> Html {
  "<text class='{class}' transform='translate({px(x + 3.5)} {px(y)}) rotate(-90)'>{text}</text>"
}

// A viewer shows `tip` when the pointer is over the group.
pub fn group(colour: Colour, tip: Str, parts: [Html]) -> Html {
  "<g class='{colour.name}'><title>{tip}</title>{parts}</g>\n"
}

const style: Html = embed "style.html"

pub fn document(title: Str, width: F64, height: F64, parts: [Html]) -> Text {
  (w, h) = (px(width), px(height))
  svg: Html = """
    <svg xmlns="http://www.w3.org/2000/svg" width="{w}" height="{h}" viewBox="0 0 {w} {h}">
    <title>{title}</title>
    {style}<rect width="100%" height="100%" fill="#ffffff"/>
    {parts}</svg>

    """
  svg.xml()
}
