// The seller, seen from the road ahead. The onions are hung over this picture, from its handlebars.

pub type Mood = content | thinking | worried | delighted

pub view Portrait(is_night: Bool, mood: Mood) {
  <svg class="portrait" class.night={is_night} viewBox="0 0 520 262" aria-hidden="true">
    <Landscape/>
    <g transform="translate(260 0)">
      <Body/>
      <g class="head" class.tilted={mood == :thinking}><Head mood={mood}/></g>
      <BicycleFront/>
    </g>
  </svg>
}

view Landscape() {
  <rect class="sky" width="520" height="262"/>
  <g class="by-night" fill="#fdf3cf">
    for star in 1..=26 {
      <circle
        cx={star * 197 % 520}
        cy={6 + star * star * 13 % 96}
        r={if star % 3 == 0 { 1.5 } else { 0.9 }}
      />
    }
  </g>
  <path class="moon" d="M446 20a24 24 0 1 0 22 34 21 21 0 0 1-22-34z" fill="#fdf3cf"/>
  <circle class="sun" cx="446" cy="46" r="23" fill="#fbd669"/>
  <path
    class="by-day"
    fill="#fff"
    d="M96 78a11 11 0 0 1 6-20 17 17 0 0 1 32-3 12 12 0 0 1 8 23zM356 62a8 8 0 0 1 4-15 13 13 0 0 1 24-2 9 9 0 0 1 6 17z"
  />
  <path class="far-hill" d="M0 112Q80 80 170 112T350 112T520 98V262H0Z"/>
  <path
    class="hamlet"
    d="M22 110V97l9-8 9 8v3h6V84l6-18 6 18v16h6v-3l9-8 9 8v13zM440 100V87l9-8 9 8v3h8l8-7 9 8v9z"
  />
  <path
    class="by-night"
    fill="#fbd669"
    d="M29 98h4v5h-4zM50 87h4v5h-4zM71 98h4v5h-4zM447 88h4v5h-4z"
  />
  <path class="near-hill" d="M0 142Q130 116 260 136T520 130V262H0Z"/>
  <path class="lane" d="M236 134h48L450 262H70Z"/>
}

view Body() {
  <path d="M-28 150l-12 66 8 50M28 150l14 50-8 66" class="limb" stroke="#33415c" stroke-width="30"/>
  for side in [-1, 1] {
    <g transform="scale({side} 1)">
      <path d="M40 104Q84 106 106 146" class="limb" stroke="#fffaf0" stroke-width="22"/>
      <path
        d="M40 104Q84 106 106 146"
        fill="none"
        stroke="#20355a"
        stroke-width="22"
        stroke-dasharray="5 7"
      />
    </g>
  }
  <path d="M-48 164V106Q-48 91-26 89h52Q48 91 48 106v58z" fill="#fffaf0"/>
  <path d="M-48 106h96m-96 12h96m-96 12h96m-96 12h96m-96 12h96" stroke="#20355a" stroke-width="5"/>
  <path d="M-19 84h38L4 101l9 13-13-7-13 7 9-13z" fill="#bf3f2b"/>
}

view Head(mood: Mood) {
  <path d="M-27 58h54" class="limb" stroke="#e5ac83" stroke-width="12"/>
  <ellipse cy="58" rx="27" ry="31" fill="#f2c49d"/>
  <path d="M-17 63h0M17 63h0" class="limb" stroke="#eda287" stroke-width="12"/>
  <path d="M-28 42C-50 30-20 14 6 16c34 2 44 20 22 24Q0 30-28 42zM2 17l2-8h4l-1 9z" fill="#161d2e"/>
  <g class="limb" stroke="#33261c" stroke-width="2.2">
    match mood {
      :content => <path d="M-15 45q5-3 9-1M15 45q-5-3-9-1M-6 78q6 4 12 0"/>
      :thinking => <path d="M-15 46h9M15 43q-5-5-9-1M-2 80h7"/>
      :worried => <path d="M-15 47l9-4M15 47l-9-4M-6 81q6-4 12 0"/>
      :delighted => <path d="M-14 53q4-6 8 0M14 53q-4-6-8 0M-9 76q9 11 18 0"/>
    }
    if mood != :delighted { <path d="M-10 52h0M10 52h0" stroke-width="5"/> }
  </g>
  <path d="M0 65c-10-5-15 7-26 0 2 11 18 12 26 6 8 6 24 5 26-6-11 7-16-5-26 0z" fill="#4c3424"/>
  <ellipse cy="61" rx="6" ry="6.5" fill="#e39b77"/>
}

view BicycleFront() {
  <path d="M0 164v100" class="limb" stroke="#1d4a3c" stroke-width="12"/>
  <path d="M0 236v40" class="limb" stroke="#24211f" stroke-width="18"/>
  <path d="M-246 144q0 18 24 18h444q24 0 24-18" class="limb" stroke="#58626d" stroke-width="9"/>
  <path d="M-246 143q0 18 24 18h444q24 0 24-18" class="limb" stroke="#d5dde3" stroke-width="4"/>
  <path d="M-246 146v-16M246 146v-16" class="limb" stroke="#6b3f22" stroke-width="14"/>
  <path d="M157 154a13 13 0 0 1 26 0zM167 154h6v4h-6z" fill="#e9b949" stroke="#8c6a1c"/>
  for x in [-122, 96] {
    <rect x={x} y="146" width="26" height="24" rx="10" fill="#f2c49d"/>
  }
}
