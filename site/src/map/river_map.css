/* ../year_in_view.css shrinks the frame for a year, and makes it the container called "map". */
.frame { overflow: hidden; border-radius: 0.75rem; }

/* The zoom buttons go over the sea and the woods, where they hide no bed. */
.frame :global(div:has(> button[aria-label="Zoom in"])) { inset: 0.4rem auto auto 0.4rem; }

/* On a phone, the map takes the page's margins too. */
@media (width < 34rem) {
  .frame { margin-inline: -0.6rem; border-radius: 0; }
}

.map { display: block; width: 100%; user-select: none; }

.spring { --land: #d3e2a8; --leaves: #86b562; --water: #8fcbd6; }
.summer { --land: #bfd98e; --leaves: #5c9c4e; --water: #7cc4d4; }
.autumn { --land: #e2d59a; --leaves: #dc8f3c; --water: #8abfca; }
.winter { --land: #eef2ef; --leaves: #cfd8d4; --water: #abcdd9; }
