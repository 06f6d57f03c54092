// Drawings of fish and mussels. Each is centered on the origin, for its caller to place and scale.
import ../rules/fish { Kind }

// Every fish faces right, and is about 100 long.
table Anatomy | body: Str | fins: Str | marks: Str {
  bass        | "M48 1C40-12 20-20-2-18S-28-8-36-5L-36 6C-26 9-16 19 4 19S40 11 48 1Z"
    | "M18-16L12-27 6-22 1-27-4-21C-12-29-24-22-24-11ZM-33-4L-52-16Q-45 0-52 16L-33 5ZM-8 17L-20 26-24 10ZM16 17L8 28 4 18Z"
    | "M18-11V7M8-13V10M-2-13V10M-12-10V8M-22-6V5"
  darter      | "M47 2C42-9 30-11 12-11S-24-6-38-4L-38 4C-22 6-8 10 14 10S42 8 47 2Z"
    | "M24-10C20-26 6-26 2-10C-4-24-20-20-24-6ZM-36-3C-56-16-56 16-36 3ZM-6 8C-12 20-22 16-24 5ZM26 8C20 26 6 22 16 8Z"
    | "M14-8L11 7M4-8L1 7M-6-7L-9 6M-16-5L-19 5M-26-3L-28 3"
  walleye     | "M52 2C42-8 26-14 4-14S-26-6-38-4L-38 4C-26 7-12 14 8 14S42 9 52 2Z"
    | "M26-11L21-27 16-19 12-28 7-19 2-26-2-13C-10-24-22-18-26-6ZM-35-3L-54-15-47 0-54 15-35 3ZM-10 11L-21 21-26 6ZM20 12L11 24 8 13Z"
    | "M20-10L16-2M6-11L1-1M-8-10L-13-1M-21-6L-25 0"
  trout       | "M49 1C42-10 24-16 4-16S-26-7-37-4L-37 5C-26 8-12 16 8 16S42 10 49 1Z"
    | "M12-15L2-28-8-14ZM-20-9L-27-15-29-6ZM-34-3L-53-15-49 0-53 15-34 4ZM-14 12L-25 21-27 7ZM8 15L-1 25-4 14Z"
    | "M20-7h.1M12-10h.1M8-2h.1M0-8h.1M-4 1h.1M-11-6h.1M-16 2h.1M-23-2h.1M16 3h.1M4 6h.1"
  carp        | "M46 5C40-12 22-25 0-24S-26-10-35-6L-35 7C-26 11-16 22 6 22S38 14 46 5Z"
    | "M12-22L6-35C-6-28-20-24-28-9ZM-32-5L-53-21-44 0-53 21-32 6ZM-12 18L-23 29-26 11ZM14 20L5 31 1 21ZM44 7Q50 14 44 19Q46 13 41 9Z"
    | "M16-12q-7 6 0 11q-7 6 0 11M4-16q-7 6 0 11q-7 6 0 11q-7 5 0 9M-8-12q-7 6 0 11q-7 6 0 11M-19-5q-6 5 0 10"
  sunfish     | "M42 1C36-16 20-29 0-29S-24-12-31-6L-31 6C-24 12-18 27 2 27S36 15 42 1Z"
    | "M18-24L12-35 6-31 1-37-4-32C-18-40-32-26-26-11ZM-28-5L-47-17Q-41 0-47 17L-28 5ZM-2 26C-18 36-30 24-25 11ZM18 22L10 35 7 25Z"
    | "M17-5h2M6-19V17M-4-20V18M-14-14V13"
}

pub view FishShape(kind: Kind) {
  anatomy = Anatomy.from_name(kind.name) else return

  <g class="fish-shape kind-{kind.name}">
    <path class="fins" d={anatomy.fins}/>
    <path class="body" d={anatomy.body}/>
    <path class="marks" d={anatomy.marks}/>
    <circle class="eye" cx="34" cy="-3" r="3.6"/>
    <circle cx="34.8" cy="-3" r="1.8"/>
  </g>
}

pub view FishIcon(kind: Kind) {
  <svg class="fish-icon" viewBox="-56 -38 112 74" aria-hidden="true"><FishShape kind={kind}/></svg>
}

// A shell that's about 100 long.
pub view Shell() {
  <g class="shell-shape">
    <path class="valve" d="M-48 6C-50-14-32-30-14-30S44-20 50 2C52 20 22 30-6 30S-46 22-48 6Z"/>
    <path
      class="rings"
      d="M-42-12C-44 30 44 28 40-12M-36-19C-36 18 28 16 26-21M-30-24C-28 4 12 2 11-26"
    />
    <ellipse class="beak" cx="-13" cy="-22" rx="10" ry="6"/>
  </g>
}
