.song {
  position: absolute;
  height: 7.4%;
  min-height: 0;
  translate: 0 -50%;
  border-radius: 2cqw;
  background: none;
  cursor: pointer;
}

.songs, .backdrop { position: absolute; inset: 0; -webkit-tap-highlight-color: transparent; }

.ancestors {
  margin: 0;
  padding: 0;
  list-style: none;
  outline: none;
  font-size: max(10px, 1.05cqw);
  line-height: 1.2;
  white-space: nowrap;
}

.ancestors li { margin: 0; }
.who, .what, .fold { position: absolute; }
.who, .what { pointer-events: none; }
.who { translate: -100% -50%; scroll-margin-block: 1.5rem; }
.what { translate: 0 -50%; color: var(--lichen); }
.what small { font-size: inherit; color: inherit; opacity: 0.75; }
li:last-child span { color: var(--orange); }
.ancestors:has(.sounding) li:not(.sounding) span { opacity: 0.4; }
.fold { translate: -50% -50%; padding: 0.6em 1em; color: var(--cream); font: inherit; }

@media (prefers-reduced-motion: no-preference) {
  .who, .what, .fold { animation: appear 0.8s 0.6s backwards; }
}

@keyframes appear { from { opacity: 0; } }
