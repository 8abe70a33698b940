import ../rules/herd { Class }

// The animal is drawn larger in each older class, by the style sheet.
pub view Animal(class: Class) {
  <svg class="animal" viewBox="0 0 66 46" aria-hidden="true">
    <path class="tail" d="M9 14Q3 16 4 30"/>
    if class == :cows { <circle class="pink" cx="21" cy="32" r="5"/> }
    <path d="M15 10H44L52 7L55 19L48 27L46 46H42L41 33H39L38 46H34L33 33H19L18 46H14L14 34L12 46H8V17Q8 10 15 10Z"/>
    <path class="patch" d="M18 10H30Q32 18 25 21Q18 21 18 10ZM31 33Q29 23 36 22Q42 23 41 33Z"/>
    <path d="M49 6Q55 3 58 8L64 16Q65 22 59 22L50 19ZM51 8Q44 9 43 4Q49 2 51 8Z"/>
    <circle class="pink" cx="61" cy="18.5" r="3.6"/>
    <circle class="patch" cx="55" cy="11" r="1.1"/>
    if class == :bulls { <path class="horn" d="M53 6Q60 6 61 1"/> }
  </svg>
}

// A dot for each animal. A row is one dotted line, and a large mob gets more dots to a row.
pub view Dots(head: Int) {
  live across = max(25, F64(head * 2).sqrt().to_int_clamped(1, 1000))
  live rows = head.ceil_div(@across)

  <svg class="dots" viewBox="-0.5 -0.5 {@across} {@rows}" aria-hidden="true">
    for row in 0..@rows {
      <line x1="0" y1={row} x2={F64(min(@across, head - row * @across)) - 0.5} y2={row}/>
    }
  </svg>
}
