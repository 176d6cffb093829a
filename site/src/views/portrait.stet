// The villagers' faces, each drawn in a 60 by 60 square.
import ../rules/facts { Villager }

data Colors { backdrop: Literal, coat: Literal, skin: Literal }

table colors(villager: Villager) -> Colors {
  :major        => Colors { backdrop: "#e9b44c", coat: "#5d6b3a", skin: "#f0a58c" }
  :vicar        => Colors { backdrop: "#a9d3e8", coat: "#2b2b33", skin: "#9c6644" }
  :lady         => Colors { backdrop: "#e3cdee", coat: "#7c3a80", skin: "#f8dcc8" }
  :baker        => Colors { backdrop: "#e2735f", coat: "#fffaf0", skin: "#d9a06f" }
  :ned          => Colors { backdrop: "#a9c97c", coat: "#75502f", skin: "#e8b48e" }
  :postmistress => Colors { backdrop: "#3f9a9a", coat: "#f0c040", skin: "#f6d2b8" }
}

pub view Portrait(villager: Villager) {
  live paint = colors(villager)

  <svg viewBox="0 0 60 60" aria-hidden="true">
    <rect x="-30" y="-30" width="120" height="120" fill={@paint.backdrop} stroke="none"/>
    <path d="M6 62q2-15 24-15t24 15z" fill={@paint.coat}/>
    <path d="M17 28a4 4 0 0 0 0 9h26a4 4 0 0 0 0-9z" fill={@paint.skin}/>
    <ellipse cx="30" cy="32" rx="14" ry="17" fill={@paint.skin}/>
    <path d="M24 30h.1M36 30h.1" stroke-width="3"/>
    <path d="M30 31q4 6-1 6"/>
    match villager {
      :major => <Major/>
      :vicar => <Vicar/>
      :lady => <Lady/>
      :baker => <Baker/>
      :ned => <Ned/>
      :postmistress => <Postmistress/>
    }
  </svg>
}

view Major() {
  <path d="M16 21 11 11q19-11 38 0l-5 10z" fill="#5d6b3a"/>
  <path d="M15 17h30l-1 5q-14 4-28 0z" fill="#b9161c"/>
  <circle cx="30" cy="13" r="2.5" fill="#ecc568"/>
  <circle cx="36" cy="30" r="4.5" fill="#fff5"/>
  <path d="M40 32q7 9 4 20M20 26l7 2"/>
  <path d="M30 38q-7-3-12 1-4 2-7-3 1 13 19 6 18 7 19-6-3 5-7 3-5-4-12-1z" fill="#fff"/>
}

view Vicar() {
  <path d="M19 19q-9 3-4 11 5-3 4-11zM41 19q9 3 4 11-5-3-4-11z" fill="#eee"/>
  <circle cx="24" cy="30" r="4.6" fill="#fff6"/>
  <circle cx="36" cy="30" r="4.6" fill="#fff6"/>
  <path d="M21 23q3-2 6 0M33 23q3-2 6 0"/>
  <path d="M24 40h12q-6 8-12 0zM21 48q9 4 18 0v5q-9 4-18 0z" fill="#fff"/>
}

view Lady() {
  <path d="M17 20q-8 6-2 13 5-4 6-12zM43 20q8 6 2 13-5-4-6-12z" fill="#d8d4e0"/>
  <path d="M18 18q0-14 13-13t12 11z" fill="#7c3a80"/>
  <ellipse cx="30" cy="19" rx="26" ry="5" fill="#7c3a80" transform="rotate(-7 30 19)"/>
  <path d="M38 15Q41 1 56 2q-3 12-18 13z" fill="#f7a8c0"/>
  <path d="M21 28h6M33 28h6"/>
  <path d="M26 42q4-4 8 0-4 3-8 0z" fill="#b9161c"/>
  <path d="M19 50q11 10 22 0" stroke="#fff" stroke-width="3.4" stroke-dasharray="0 4.1"/>
}

view Baker() {
  <path d="M17 20q-6 6-2 11 6-3 8-10zM43 20q6 6 2 11-6-3-8-10z" fill="#3a2518"/>
  <path d="M18 22v-7C8 12 15 1 23 6q7-8 14 0c8-5 15 6 5 9v7q-12-3-24 0z" fill="#fff"/>
  <path d="M21 37h.1M39 37h.1" stroke="#d9675a" stroke-width="6"/>
  <path d="M25 41q5 7 10 0z" fill="#7a2020"/>
  <path d="m30 51-8-3v7l16-7v7z" fill="#2c5c8f"/>
}

view Ned() {
  <path d="M16 33q-2 19 14 25 16-6 14-25-4 7-14 4-10 3-14-4z" fill="#d5d2c8"/>
  <path d="M14 23q-2-14 17-13 15 0 16 9l6 5q-20-1-39-1z" fill="#75502f"/>
  <path d="M26 43q4 2 8-1M20 26l7 1M33 27l7-1"/>
  <circle cx="30" cy="35" r="3.4" fill="#dd7f6a"/>
  <path d="m34 43 17-5m-4 1 3-4m-3 4 5 1" stroke="#8a6410"/>
}

view Postmistress() {
  <circle cx="30" cy="9" r="7" fill="#c2511f"/>
  <path d="M15 31q-2-19 15-19t15 19q-4-9-15-12-11 3-15 12z" fill="#c2511f"/>
  <path d="m17 25 12 4q-1 6-6 5t-6-9zM43 25l-12 4q1 6 6 5t6-9z" fill="#fff5"/>
  <path d="m20 4 21 8M26 42q5 2 8-2"/>
  <path d="m30 50-9-3 3 9zl9-3-3 9z" fill="#fff"/>
}
