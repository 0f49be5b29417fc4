<svg xmlns="http://www.w3.org/2000/svg" viewBox="0 0 3200 1652" width="3200" height="1652" preserveAspectRatio="xMidYMid slice">
  <title>Two people on a pier at sunset</title>
  <defs>
    <linearGradient id="sky" x2="0" y2="1">
      <stop stop-color="#1c2550"/><stop offset=".35" stop-color="#4f3f76"/>
      <stop offset=".65" stop-color="#b9607a"/><stop offset=".87" stop-color="#f0905f"/>
      <stop offset="1" stop-color="#fbbd72"/>
    </linearGradient>
    <linearGradient id="sea" x2="0" y2="1">
      <stop stop-color="#c9766f"/><stop offset=".25" stop-color="#6b4a76"/><stop offset="1" stop-color="#1b2145"/>
    </linearGradient>
    <linearGradient id="sun" x2="0" y2="1">
      <stop stop-color="#fff3cf"/><stop offset="1" stop-color="#ffb866"/>
    </linearGradient>
    <radialGradient id="glow">
      <stop stop-color="#ffd08a" stop-opacity=".85"/><stop offset=".45" stop-color="#ffa56e" stop-opacity=".3"/>
      <stop offset="1" stop-color="#ff9a6e" stop-opacity="0"/>
    </radialGradient>
    <linearGradient id="beam">
      <stop stop-color="#fff1c4" stop-opacity=".55"/><stop offset="1" stop-color="#fff1c4" stop-opacity="0"/>
    </linearGradient>
    <pattern id="posts" width="290" height="1652" patternUnits="userSpaceOnUse">
      <rect x="110" y="1290" width="22" height="362" fill="#171430"/><circle cx="121" cy="1280" r="19" fill="#171430"/>
    </pattern>
    <path id="gull" d="M-40 0q22-20 40 4q18-24 40-4q-22-8-40 14q-18-22-40-14z"/>
  </defs>

  <rect width="3200" height="1110" fill="url(#sky)"/>
  <g fill="#fff" opacity=".7">
    <circle cx="180" cy="110" r="3"/><circle cx="520" cy="210" r="2.5"/><circle cx="830" cy="70" r="3.5"/>
    <circle cx="1190" cy="170" r="2.5"/><circle cx="1510" cy="60" r="3"/><circle cx="1840" cy="130" r="2.5"/>
    <circle cx="2330" cy="80" r="3"/><circle cx="2700" cy="180" r="2.5"/><circle cx="3040" cy="90" r="3.5"/>
  </g>
  <circle cx="1930" cy="800" r="1050" fill="url(#glow)"/>
  <circle cx="1930" cy="790" r="400" fill="url(#sun)"/>
  <g fill="none" stroke-linecap="round">
    <path d="M120 400h620M380 446h640M2480 380h520M2660 424h560" stroke="#8b5a88" stroke-width="34" opacity=".55"/>
    <path d="M980 600h420M1130 634h340M2400 660h430M2560 692h460" stroke="#e58a80" stroke-width="24" opacity=".55"/>
    <path d="M1180 950h440M2250 986h500" stroke="#ffc58c" stroke-width="16" opacity=".6"/>
  </g>
  <g fill="#2a2248">
    <use href="#gull" transform="translate(1290 430) rotate(-8) scale(1.2)"/>
    <use href="#gull" transform="translate(1430 350) rotate(6) scale(.85)"/>
    <use href="#gull" transform="translate(1180 330) scale(.65)"/>
  </g>

  <!-- The far shore, the sea and the sun's path on it. -->
  <path d="M2380 1102q170-60 300-66t220-52q130-34 300-6v124z" fill="#93587a"/>
  <path d="M0 900q200-40 400 30t460 90q220 20 480 82H0z" fill="#85527a"/>
  <rect y="1100" width="3200" height="552" fill="url(#sea)"/>
  <g fill="none" stroke-linecap="round">
    <path d="M1620 1116h620M1690 1146h500M1640 1180h260m60 0h290M1750 1220h380M1700 1264h170m70 0h230" stroke="#ffd08a" stroke-width="13" opacity=".85"/>
    <path d="M1800 1360h280M1740 1410h150m60 0h170M1840 1510h190" stroke="#f5a170" stroke-width="12" opacity=".55"/>
    <path d="M1040 1170h220M1200 1230h180M2420 1200h200M2820 1250h240M620 1380h260M2500 1400h220" stroke="#d98a86" stroke-width="7" opacity=".35"/>
  </g>

  <!-- The lighthouse and the boat are out at the edges, where a narrow version loses them. -->
  <path d="M560 712l900-90v190z" fill="url(#beam)"/>
  <circle cx="560" cy="712" r="130" fill="url(#glow)"/>
  <g fill="#30264f">
    <path d="M0 1000q160-30 330-6t330 6q70 10 110 70t190 100q-400 40-960 30z"/>
    <path d="M516 1010l18-264h-14v-14h80v14h-14l18 264zM528 694l32-36l32 36zM410 1010v-52l50-30l60 30v52z"/>
    <path d="M2690 1140h170l-28 30h-118zM2768 1134V930l-78 204zM2778 1134V960q66 84 72 174z"/>
  </g>
  <path d="M539 694h42v38h-42zM446 968h16v20h-16z" fill="#fff1c4"/>

  <!-- The pier. -->
  <rect y="1250" width="3200" height="402" fill="url(#posts)"/>
  <path d="M0 1312h3200v20H0zM0 1450h3200v12H0zM0 1590h3200v62H0z" fill="#171430"/>

  <!-- She faces right, with her scarf in the wind. -->
  <g transform="translate(1770 770)">
    <path fill="#120f26" d="M0-98C35-100 60-80 66-46C68-36 68-28 66-20C71-6 80 7 85 16C88 23 81 27 73 29C73 34 77 39 77 43C75 47 72 48 70 49C74 52 75 56 72 59C68 62 66 65 67 71C69 83 63 92 52 93C40 94 30 91 24 96C18 110 18 126 22 142C44 172 80 212 90 272C96 312 82 344 80 384L170 420L176 466L72 462C84 560 112 700 122 882H-196C-170 720-122 560-104 460C-104 400-132 320-124 240C-118 186-84 156-56 128C-48 106-50 84-58 66C-78 60-84 44-86 30C-110 52-148 36-146 2C-144-26-118-38-94-30C-88-72-48-96 0-98z"/>
    <path fill="#b8324a" d="M28 112C6 122-30 112-54 98C-120 88-168 128-232 116S-330 70-392 92L-372 116L-388 140C-330 120-290 168-226 168S-130 136-76 142C-120 170-160 214-250 216L-232 236L-240 260C-150 256-104 196-56 156C-24 170 16 170 42 156C42 140 38 124 28 112z"/>
  </g>

  <!-- He faces left. -->
  <g transform="translate(2085 745) scale(-1 1)" fill="#120f26">
    <path d="M-84-44L68-42C72-34 73-26 69-18C76-2 88 14 94 25C96 32 87 36 78 37C78 42 82 47 82 51C80 55 76 56 74 57C78 60 79 64 76 67C72 70 71 74 73 80C77 94 70 105 56 106C44 107 36 105 30 110L34 132L58 160L52 178C88 226 108 290 108 360L110 418L172 444L166 492L108 496C114 620 128 760 136 907H-170C-160 760-140 620-138 500C-144 420-164 330-152 250C-144 196-112 164-84 140L-92 84L-62 78C-66 60-76 44-82 24C-88 0-88-22-84-44z"/>
    <path d="M-128-38C-112-52-100-52-86-54C-88-84-80-112-64-126C-44-128-24-116-4-120C16-124 36-132 50-124C64-108 68-82 70-58C92-56 112-50 128-36C60-26-70-24-128-38z"/>
  </g>
</svg>
