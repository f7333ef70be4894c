.choices { display: grid; grid-auto-flow: column; grid-auto-columns: 1fr; gap: 6px }

button:not(.plain) { background: var(--button) }
button:not(.plain):hover { background: color-mix(in srgb, var(--button), white 9%) }

.pot { display: grid; justify-items: center; gap: 3px; padding: 3px 0; text-align: center; font-size: 0.8rem }

/* A porcelain dish from above, with a glint on its ink. */
.dish {
  width: 46px;
  height: 46px;
  border: 4px solid #ece8de;
  border-radius: 50%;
  background: radial-gradient(circle at 32% 28%, #fff6 0 7%, #fff0 24%), var(--ink);
  box-shadow: inset 0 2px 4px #0006, 0 2px 5px #0008;
  transition: scale 0.12s;
}

.pot:hover .dish { scale: 1.07 }
.pot:active .dish { scale: 0.94 }
.dish-water { --ink: #d3e0e4 }
.dish-pale { --ink: #9ba1ab }
.dish-gray { --ink: #555b68 }
.dish-black { --ink: #111116 }

.side-touch { gap: 4px; padding-inline: 0; font-size: 0.75rem }

.moon {
  flex: none;
  width: 14px;
  height: 14px;
  border-radius: 50%;
  background: linear-gradient(var(--toward), #d8d8d6 40%, #08080a 68%);
  box-shadow: 0 0 0 1px #8b9097;
}

.moon-left { --toward: to left }
.moon-top { --toward: to top }
.moon-bottom { --toward: to bottom }
.moon-right { --toward: to right }
