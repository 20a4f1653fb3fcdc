// How each kind of part looks from above, drawn from its top left corner.
import ../rules/plan { Shape }

pub view Drawing(shape: Shape, width: Int, height: Int) {
  middle = height / 2

  match shape {
    :chip => {
      <path
        d="M5 {middle}H{width - 4}"
        stroke="#c9ced1"
        stroke-width={height}
        stroke-dasharray="3 4"
      />
      <rect y="4" width={width} height={height - 8} rx="2" fill="#1c1d20"/>
      <path d="M0 {middle - 5}a5 5 0 0 1 0 10" fill="#777c84"/>
    }
    :capacitor => {
      <circle cx={middle} cy={middle} r={middle} fill="#3877c9"/>
      <circle cx={middle} cy={middle} r={middle - 5} fill="#d5dadd"/>
      <path d="M{middle - 7} {middle}h14m-7 -7v14" stroke="#868d92" stroke-width="1.5"/>
    }
    :battery => {
      <rect y="6" width={width} height={height - 12} rx="2" fill="#c9ced1"/>
      <rect x="6" width={width - 12} height={height} rx="7" fill="#35a9bd"/>
      <path
        d="M{width * 3 / 8} 0v{height}M{width * 5 / 8} 0v{height}"
        stroke="#1f7a8a"
        stroke-width="2"
      />
      <path d="M12 8H{width - 12}" stroke="#a5e3ec" stroke-width="3" stroke-linecap="round"/>
    }
    :regulator => {
      <rect width={width} height={height} rx="2" fill="#8b9399"/>
      <path
        d="M3 {middle}H{width - 2}"
        stroke="#b9c0c5"
        stroke-width={height}
        stroke-dasharray="4 4"
      />
      <rect x={width / 2 - 13} y="8" width="26" height="16" fill="#e6eaec"/>
      <circle cx={width / 2} cy="16" r="4" fill="#5e656a"/>
      <rect x={width / 2 - 13} y="24" width="26" height="20" fill="#1c1d20"/>
    }
    :crystal => {
      <rect width={width} height={height} rx={middle} fill="#a2aaaf"/>
      <rect x="3" y="3" width={width - 6} height={height - 6} rx={middle - 3} fill="#dfe4e7"/>
    }
    :connector => {
      <rect width={width} height={height} rx="3" fill="#e4dac0"/>
      <path d="M6 {middle}H{width - 5}" stroke="#4a4332" stroke-width="9" stroke-dasharray="5 6"/>
    }
    :coil => {
      <circle
        cx={middle}
        cy={middle}
        r={middle - 7}
        fill="none"
        stroke="#3b2a1c"
        stroke-width="11"
      />
      <circle
        cx={middle}
        cy={middle}
        r={middle - 7}
        fill="none"
        stroke="#d9833b"
        stroke-width="14"
        stroke-dasharray="3 2"
      />
    }
    :lead => {
      <path d="M0 {middle - 3}h14" stroke="#d6453a" stroke-width="4"/>
      <path d="M0 {middle + 3}h14" stroke="#1c1d20" stroke-width="4"/>
      <rect x="12" y={middle - 5} width={width - 12} height="10" fill="#a2aaaf"/>
      <rect x="12" width={width - 24} height={height} rx="4" fill="#33353a"/>
    }
  }
}
