// The sign of a mix-up, wherever one is shown.
import icons { Icon }

pub view MixUpMark() {
  <span class="mix-up-mark"><Icon name={icons.shuffle}/></span>
}
