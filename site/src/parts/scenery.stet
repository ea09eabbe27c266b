// The pictures, which are only decoration.

pub view Llama() {
  <svg class="llama" viewBox="0 0 100 130" aria-hidden="true">
    <g fill="#fff6e5" stroke="#5b4436" stroke-width="2" stroke-linejoin="round">
      <path d="M16 74q-13-4-11 8 4 6 12 2z"/>
      <path d="M31 100v25h8l3-25zM56 100l2 25h8l1-25z" fill="#e9d9bd"/>
      <path d="M63 22q-6-16 0-20 7 5 8 18zM74 20q0-15 7-18 4 7 0 20z"/>
      <path d="M14 84q0-18 20-18h20q7-1 7-12V30q0-13 13-13 10 0 12 10 11 1 10 9-1 9-15 9l1 40q0 12-4 17l-1 25h-8l-3-22H31l-4 22h-8l-1-28q-4-6-4-15z"/>
    </g>
    <path d="M30 65h27v27H30z" fill="#b3254a"/>
    <path d="M30 71h27M30 90h27" stroke="#12827c" stroke-width="4"/>
    <path
      d="M30 83l4.5-6 4.5 6 4.5-6 4.5 6 4.5-6 4.5 6"
      fill="none"
      stroke="#f2b134"
      stroke-width="2"
    />
    <path d="M61 52q10 6 20 1" fill="none" stroke="#12827c" stroke-width="4"/>
    <circle cx="73" cy="59" r="3.5" fill="#f2b134"/>
    <circle cx="59" cy="12" r="3.5" fill="#e0457b"/>
    <circle cx="73" cy="36" r="3.5" fill="#f8c4c0"/>
    <circle cx="78" cy="28" r="2.2" fill="#33261e"/>
    <path
      d="M92 32l2 1M85 38q4 3 8 0"
      fill="none"
      stroke="#33261e"
      stroke-width="1.6"
      stroke-linecap="round"
    />
  </svg>
}

pub view Mountains() {
  <svg
    class="mountains"
    viewBox="0 0 1200 200"
    preserveAspectRatio="xMidYMax slice"
    aria-hidden="true"
  >
    <path
      class="far"
      d="M0 130l110-60 90 50 110-40 130 50 150-70 70 40L790 5l110 90 70-40 60 30 80-65 90 80v100H0z"
    />
    <path
      class="snow"
      d="M790 5l44 36-24-5-16 16-16-18-34 5zM1110 20l36 32-22-6-14 12-10-14-25 4zM590 60l32 18-20 1-12 9-10-9-34 2z"
    />
    <path class="middle" d="M0 150q130-45 300-5t330-10 310-5 260-10v80H0z"/>
    <path d="M560 131h56v28h-56z" fill="#f6e3c0"/>
    <path d="M552 133l14-17h44l14 17z" fill="#c4532f"/>
    <path d="M583 141h10v18h-10zM567 139h9v9h-9zM600 139h9v9h-9z" fill="#33306b"/>
    <path class="near" d="M0 180q200-30 400-12t240-10 260 8 300-11v45H0z"/>
  </svg>
}
