// A key in the page's markup, lying the same way as those on the doors' signs.
import ./art/brass
import ./narration
import ./rules/key { Teeth }

pub view KeyBadge(label: Str, teeth: Teeth) {
  <svg
    class="key-badge"
    viewBox="-47 -13 94 30"
    role="img"
    aria-label="{label}: {narration.pattern(teeth)}"
  >
    for i, tooth in teeth key i {
      <rect
        x={brass.tooth_x(i)}
        width={brass.tooth_width}
        height={brass.tooth_length(tooth)}
        rx="1.5"
        fill={brass.enamel(tooth)}
      />
    }
    <g fill="none" stroke="#eeb23f" stroke-width="4.5" stroke-linecap="round">
      <circle cx="-34.5" r="7.6"/>
      <path d="M -25 0 H 42 M -20 -4 V 4"/>
    </g>
  </svg>
}
