// What a slide looks like, at any size.
import ../rules/photo { Photo }
import ../rules/reel { PhotoId }
import ../state/media
import ../state/project
import ./colors
import ./posing { Figure, Setting }

pub view Picture(id: PhotoId?) {
  <span class="picture">
    if id is some(listed) and project.album.photos.get(listed) is some(photo) {
      <Likeness photo={photo}/>
    } else {
      <span class="title-card">{project.album.title}</span>
    }
  </span>
}

view Likeness(photo: Photo) {
  if media.file_of(photo.picture) is some(file) {
    <img file={file} alt="" draggable="false"/>
  } else {
    <Placeholder photo={photo}/>
  }
}

view Placeholder(photo: Photo) {
  live year = photo.taken?.year else 2000

  <svg
    viewBox="0 0 {posing.card_width} 100"
    preserveAspectRatio="xMidYMax slice"
    aria-hidden="true"
    class.sepia={@year < 1960}
    class.faded={1960 <= @year < 1995}
  >
    <Backdrop setting={posing.setting_of(photo)}/>
    for figure in posing.figures_in(photo, project.album.family) { <Doll figure={figure}/> }
  </svg>
}

// People are peg dolls in the color of their branch, since we don't know what they look like.
view Doll(figure: Figure) {
  household = project.album.family.people.get(figure.person)?.household else return
  hue = colors.hues.get(household) else return
  shade = 40 + figure.person.floor_mod(3) * 8
  head = if figure.is_child { 7.6 } else { 6.4 }

  <g class="doll" transform="translate({figure.x} {figure.y}) scale({figure.scale})">
    <ellipse rx="11" ry="2" fill="black" opacity="0.18"/>
    <path
      d="M-9.5 0 L-8.5-27 Q-8-35 0-35 Q8-35 8.5-27 L9.5 0 Q0 2-9.5 0Z"
      fill="hsl({hue} 58% {shade}%)"
    />
    <path d="M-3.5-34.5 L0-29 L3.5-34.5Z" fill="hsl({hue} 60% 92%)"/>
    <circle cy="-41.6" r={head + 0.7} fill="hsl({hue} 40% 24%)"/>
    <ellipse cy="-39.8" rx={head - 0.6} ry={head - 1.0} fill="#ecc9a0"/>
    <path
      d="M-2.3-40.6v.2 M2.3-40.6v.2 M-1.8-37.6q1.8 1.5 3.6 0"
      fill="none"
      stroke="hsl({hue} 40% 24%)"
      stroke-width="0.9"
      stroke-linecap="round"
    />
  </g>
}

view Backdrop(setting: Setting) {
  match setting {
    :shore => {
      <rect width="160" height="100" fill="#c4e4ee"/>
      <circle cx="132" cy="20" r="10" fill="#fff3c4"/>
      <rect y="48" width="160" height="52" fill="#5aa7c0"/>
      <path d="M14 46h18l-3 4h-12Z M23 45V29l9 16Z M21 45V34l-6 11Z" fill="#fdfaf2"/>
      <path d="M0 72Q40 62 84 70T160 66V100H0Z" fill="#f0dcae" stroke="#fdfaf2" stroke-width="1.5"/>
    }
    :snow => {
      <rect width="160" height="100" fill="#b9cbe6"/>
      <path d="M0 60L34 22 62 52 104 14 160 62V100H0Z" fill="#e4ecf8"/>
      <path d="M6 76l10-34 10 34Z M134 74l11-40 11 40Z" fill="#3f6b66"/>
      <path d="M0 76Q70 60 160 74V100H0Z" fill="#fbfdff"/>
    }
    :hills => {
      <rect width="160" height="100" fill="#f7d9b0"/>
      <circle cx="38" cy="28" r="12" fill="#fff1d2"/>
      <path d="M0 56L26 34 52 54 98 18 132 46 160 32V100H0Z" fill="#a695b5"/>
      <path d="M0 62Q44 48 90 64T160 56V100H0Z" fill="#7d9c7b"/>
      <path d="M0 80Q80 66 160 80V100H0Z" fill="#a9ba7c"/>
    }
    :indoors => {
      <rect width="160" height="100" fill="#f1dcc0"/>
      <path
        d="M10 28h24v30H10Z M128 30h20v16h-20Z"
        fill="#bcd9e0"
        stroke="#a9774f"
        stroke-width="2"
      />
      <path d="M0 6Q80 26 160 6" fill="none" stroke="#a9774f" stroke-width="0.6"/>
      <path d="M14 9l4 10 6-8Z M54 15l4 10 6-9Z M96 16l6 9 4-10Z M136 11l6 8 4-10Z" fill="#d9705c"/>
      <path d="M34 13l4 9 6-8Z M75 16l5 9 5-9Z M116 14l6 8 4-9Z" fill="#5d9c96"/>
      <rect y="74" width="160" height="26" fill="#bd8f66"/>
    }
    :garden => {
      <rect width="160" height="100" fill="#dcebd9"/>
      <path d="M16 70V34h4v36Z M140 70V30h4v40Z" fill="#8a6a4b"/>
      <circle cx="18" cy="28" r="22" fill="#8fb77f"/>
      <circle cx="143" cy="24" r="24" fill="#efb9c0"/>
      <path d="M0 60q10-10 20-2t20 0 20 0 20 0 20 0 20 0 20 0 20 0V80H0Z" fill="#6f9f6c"/>
      <rect y="70" width="160" height="30" fill="#a8c985"/>
    }
    :porch => {
      <rect width="160" height="100" fill="#cfe3ee"/>
      <rect x="26" y="30" width="108" height="46" fill="#f8f0de"/>
      <path d="M16 32L44 9H116L144 32Z M104 3h8v10h-8Z" fill="#9c6355"/>
      <path d="M36 40h18v18H36Z M106 40h18v18h-18Z M72 40h16v36H72Z" fill="#8fb0c2"/>
      <rect y="74" width="160" height="26" fill="#a3c083"/>
    }
  }
}
