import ../drawing/colors { Color }

pub view Swatch(color: Color, ...span) {
  <span
    class="swatch"
    style.background-color="rgb({color.red} {color.green} {color.blue})"
    ...
  ></span>
}
