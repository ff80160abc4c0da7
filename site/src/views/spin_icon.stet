import icons { Icon }
import ../rules/wind { Spin }

pub view SpinIcon(spin: Spin) {
  <span class="spin {spin.name}">
    <Icon name={if spin == :clockwise { icons.rotate_cw } else { icons.rotate_ccw }}/>
  </span>
}
