.gauge { position: absolute; inset: 0 max(62px, 12%) 0 0; pointer-events: none; }
.gauge > * { position: absolute; right: 0; }

.tide { left: 0; background: #7fe0ec21; animation: flood 1.4s 0.6s backwards; }
.rail { width: 4px; translate: 50% 0; background: linear-gradient(var(--last), var(--home)); }

.mark { left: 0; margin-bottom: -2px; border-top: 2px dashed; font-size: clamp(0.7rem, 1.7cqw, 0.9rem); }
.first { color: var(--home); }
.last { left: auto; width: max(26px, 5cqw); color: var(--last); }

.mark span {
  position: absolute;
  left: calc(100% + 1.9em);
  width: max(36px, 8cqw);
  line-height: 1.05;
  text-shadow: 0 0 6px #1a1026;
}

/* These two lean apart, since a climb of one can bring their lines close together. */
.first span { translate: 0 -25%; }
.last span { translate: 0 -80%; }

.yours { border-top-style: solid; color: var(--yours); animation: drift 1.4s 0.6s backwards; }

.yours span {
  left: 100%;
  width: 2.9em;
  border-radius: 50%;
  background: var(--yours);
  box-shadow: 0 0 22px #7fe0ec99;
  color: #06262b;
  font-weight: 700;
  line-height: 2.9em;
  text-align: center;
  text-shadow: none;
  translate: -50% -52%;
}

@keyframes drift { from { bottom: var(--first); } }
@keyframes flood { from { bottom: var(--first); height: 0; } }
