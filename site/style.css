@import "stet/look";

/* The magenta and the amber are from the front panels of the PDP-11 and the PDP-8. */
@palette { color: #9c2763; gray: warm }

:root {
  --floor: light-dark(#fbf7ec, #262226);
  --tile-line: light-dark(#e6dec9, #373137);
  --wall: light-dark(#3d3540, #6d6370);
  --on-wall: #f1e9dc;
  --weak: light-dark(#c23d1d, #ff8d6b);
  --pin: #1f5f8b;
  --idle: light-dark(#cfcabb, #57535a);
  --on-idle: light-dark(#2b2529, #f1ece4);
  --shifted: #f0ad3c;
  --on-shifted: #33210a;
  --wanted: light-dark(#9c2763, #c93d85);
  --on-wanted: white;
}
