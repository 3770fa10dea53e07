// A drawing of each item. It stands on the origin, and is about 40 units wide and high.
import ./parcel { Item }

pub view ItemArt(item: Item) {
  <g class="art art-{item.name}">
    match item {
      :keys => <Keys/>
      :bread => <Bread/>
      :fish => <Fish/>
      :cheese => <Cheese/>
      :cake => <Cake/>
      :melon => <Melon/>
      :dog => <Dog/>
      :books => <Books/>
      :geranium => <Geranium/>
      :brick => <Brick/>
      :flatiron => <Flatiron/>
    }
  </g>
}

pub view ItemIcon(item: Item) {
  <svg viewBox="-23 -43 46 46" aria-hidden="true"><ItemArt item={item}/></svg>
}

view Keys() {
  <circle cy="-30" r="7.5" fill="none" stroke-width="2.4"/>
  <g transform="rotate(24 0 -26)" fill="#d9dee3">
    <path d="M-2.4 -17 V2 H2.4 V-1 H7 V-5 H2.4 V-17 Z"/>
    <circle cy="-21" r="6"/>
  </g>
  <g transform="rotate(-24 0 -26)" fill="#f6c343">
    <path d="M-2.4 -17 V2 H8 V-2 H2.4 V-5 H7 V-9 H2.4 V-17 Z"/>
    <circle cy="-21" r="6.5"/>
    <circle class="ink" cy="-22" r="1.8"/>
  </g>
}

view Bread() {
  <path fill="#dd9a4b" d="M-17 -1 Q-23 -25 0 -26 Q23 -25 17 -1 Z"/>
  <path
    fill="none"
    stroke="#fdebc3"
    stroke-width="3"
    d="M-11 -12 l4 -7 M-2 -12 l4 -8 M7 -11 l4 -7"
  />
}

view Fish() {
  <g transform="rotate(20 0 -15)">
    <path fill="#5d9fb8" d="M8 -15 L20 -24 Q17 -15 20 -6 Z M-6 -24 Q1 -33 6 -21 Z"/>
    <path fill="#a5d3df" d="M-20 -15 Q-6 -35 12 -15 Q-6 5 -20 -15 Z"/>
    <path fill="none" d="M-8 -21 q4 6 0 12"/>
    <circle class="ink" cx="-13" cy="-17" r="1.6"/>
  </g>
}

view Cheese() {
  <path fill="#ffe58a" d="M-18 -17 L6 -30 Q16 -27 18 -20 Z"/>
  <path fill="#f9c73e" d="M-18 -17 L18 -20 V-1 H-18 Z"/>
  <g fill="#d69a1c" stroke="none">
    <circle cx="-9" cy="-9" r="3"/>
    <circle cx="2" cy="-13" r="2.2"/>
    <circle cx="10" cy="-7" r="3.4"/>
  </g>
}

view Cake() {
  <rect x="-16" y="-21" width="32" height="20" rx="3" fill="#f49ab5"/>
  <path
    fill="#fffaf0"
    d="M-16 -15 V-20 q0 -4 4 -4 H12 q4 0 4 4 V-15 q-4 6 -8 0 q-4 6 -8 0 q-4 6 -8 0 q-4 6 -8 0 Z"
  />
  <rect x="-2" y="-33" width="4" height="9" fill="#7cc4ea"/>
  <path fill="#ffb52e" stroke="none" d="M0 -43 q6 8 0 9 q-6 -1 0 -9 Z"/>
}

view Melon() {
  <ellipse cy="-16" rx="18" ry="15.5" fill="#7cbf5b"/>
  <path
    fill="none"
    stroke="#34753c"
    stroke-width="3"
    d="M0 -29 V-3 M-5 -28 q-12 12 0 24 M5 -28 q12 12 0 24"
  />
  <path fill="none" d="M0 -31 q0 -5 -5 -6"/>
}

view Dog() {
  <path class="tail" fill="#b9743c" d="M8 -5 Q21 -6 19 -20 Q14 -12 8 -11 Z"/>
  <path fill="#fff6e6" d="M-11 -1 Q-12 -20 -2 -22 Q11 -19 12 -1 Z"/>
  <path fill="none" d="M-4 -9 V-1 M3 -9 V-1"/>
  <path fill="none" stroke="#d9433b" stroke-width="3.4" d="M-8 -17 q6 4 13 0"/>
  <ellipse cx="-2" cy="-28" rx="11" ry="10" fill="#fff6e6"/>
  <ellipse cx="2.5" cy="-30" rx="4.4" ry="4.8" fill="#e0aa72" stroke="none"/>
  <path
    fill="#b9743c"
    d="M-8 -37 Q-19 -37 -17 -22 Q-10 -25 -8 -37 Z M4 -37 Q15 -37 13 -22 Q6 -25 4 -37 Z"
  />
  <circle class="ink" cx="-6" cy="-30" r="1.5"/>
  <circle class="ink" cx="2" cy="-30" r="1.5"/>
  <ellipse class="ink" cx="-2" cy="-25" rx="2.6" ry="1.9"/>
}

view Books() {
  <rect x="-17" y="-10" width="34" height="9" rx="2" fill="#476fa8"/>
  <rect x="-14" y="-19" width="31" height="9" rx="2" fill="#c8524a"/>
  <rect x="-16" y="-27" width="28" height="8" rx="2" fill="#5d9a6c"/>
  <path stroke="#fbe7b2" d="M-11 -8 v5 M11 -8 v5 M-8 -17 v5 M12 -17 v5 M-7 -23 h10"/>
}

view Geranium() {
  <path fill="#4e9a55" d="M0 -15 Q-18 -14 -16 -26 Q-4 -28 0 -15 Q4 -28 16 -26 Q18 -14 0 -15 Z"/>
  <g fill="#ec4d5c">
    <circle cx="-6" cy="-30" r="5"/>
    <circle cx="6" cy="-30" r="5"/>
    <circle cy="-35" r="5.5"/>
  </g>
  <path fill="#cf7445" d="M-10 -12 H10 L8 -1 H-8 Z M-12 -17 H12 V-12 H-12 Z"/>
}

view Brick() {
  <path fill="#dd8061" d="M-18 -17 L-11 -25 H18 L12 -17 Z"/>
  <path fill="#8f3b2a" d="M12 -17 L18 -25 V-9 L12 -1 Z"/>
  <path fill="#bd5238" d="M-18 -17 H12 V-1 H-18 Z"/>
  <path d="M-9 -21 h2 M-1 -21 h2 M7 -21 h2"/>
}

view Flatiron() {
  <path fill="none" stroke-width="6" d="M-5 -16 Q-6 -29 2 -29 H9 Q14 -29 13 -16"/>
  <path fill="none" stroke="#c58b52" stroke-width="3" d="M-5 -16 Q-6 -29 2 -29 H9 Q14 -29 13 -16"/>
  <path fill="#76818f" d="M-19 -1 Q-15 -18 -2 -18 H16 L18 -1 Z"/>
  <path stroke="#d5dce4" d="M-13 -6 H14"/>
}
