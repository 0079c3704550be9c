// The architect's seal, which is an arch pressed into wax. It's as large as the text around it.
pub view Seal() {
  <svg class="seal" viewBox="-12 -12 24 24" role="img" aria-label="The architect’s seal">
    <circle class="wax" r="10"/>
    <circle class="stamp" r="7.8"/>
    <path class="stamp arch" d="M -4.2 3.8 L -2.8 -1.5 L 0 -4 L 2.8 -1.5 L 4.2 3.8"/>
  </svg>
}
