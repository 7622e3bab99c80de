// A line drawing of each kind of equipment.
import ../../share/items { Category }

pub view Drawing(category: Category) {
  <svg class="drawing" viewBox="0 0 160 100" aria-hidden="true">
    match category {
      :pump => {
        <path d="M24 80h116v6H24zM44 68h22l4 12H40zM98 68h30v12H98zM72 48h18v8H72zM48 20h14v16H48zM43 14h24v6H43zM22 45h14v14H22zM16 40h6v24h-6z"/>
        <rect x="88" y="35" width="50" height="34" rx="6"/>
        <circle cx="55" cy="52" r="21"/>
        <circle cx="55" cy="52" r="8"/>
        <path d="M98 44h30M98 52h30M98 60h30M104 35v-7h16v7"/>
      }
      :valve => {
        <path d="M42 62h76v20H42zM35 55h7v34h-7zM118 55h7v34h-7zM78 16h4v26h-4zM70 42h20v16H70zM65 38h30v6H65z"/>
        <circle cx="80" cy="72" r="18"/>
        <rect x="56" y="12" width="48" height="7" rx="3.5"/>
        <path d="M71 66v12l18-12v12z"/>
      }
      :pipe => {
        for (x, y) in [(66, 72), (40, 72), (53, 49)] key (x, y) {
          <path d="M{x - 4} {y - 12}l60-20a13 13 0 0 1 9 24l-60 20z"/>
        }
        for (x, y) in [(66, 72), (40, 72), (53, 49)] key (x, y) {
          <circle cx={x} cy={y} r="13"/>
          <circle cx={x} cy={y} r="8.5"/>
        }
      }
      :other => {
        <path d="M46 18h68v60H46zM54 26h52v44H54zM38 78h84v5H38zM42 83h12v6H42zM74 83h12v6H74zM106 83h12v6h-12z"/>
        <path d="M54 64l46-38M60 70l46-38"/>
      }
    }
  </svg>
}
