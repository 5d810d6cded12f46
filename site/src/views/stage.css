.stage {
  position: relative;
  container-type: size;
  height: var(--scene-height);
  overflow: hidden;
  border-radius: 18px;
  background: linear-gradient(#1a1026, #2b1638 70%, #341a3c);
  box-shadow: 0 0 0 1px #ffffff14;
  user-select: none;
}

.stairs { position: absolute; inset: 0 5%; transition: inset 0.8s, opacity 0.8s; }

/* The steps would look like marks on the slider. */
.searching .stairs { opacity: 0; }
.revealed .stairs { inset: 0 max(88px, 17%) 0 3%; }

.stair {
  position: absolute;
  bottom: 0;
  display: flex;
  flex-direction: column;
  align-items: center;
  justify-content: flex-end;
  gap: 0;
  padding: 0 0 8cqh;
  border: 0;
  border-top: 5px solid #8f6aa8;
  border-radius: 4px 4px 0 0;
  background: linear-gradient(#0000, #140b1ed9) #4a2a5e;
  box-shadow: inset 1px 0 #ffffff12;
  color: #d8c6e6;
  opacity: 1;
  transition: height 0.8s, background-color 0.6s, border-color 0.6s;
}

.stair b { font: 600 clamp(1rem, min(3.6cqw, 7cqh), 1.9rem) / 1.15 var(--font-heading); }
.stair small { font-size: clamp(0.72rem, 1.8cqw, 0.92rem); color: inherit; }
.stair.occupied { border-color: #fbe9c6; background-color: #7b3f78; color: #fff; }
.stair:enabled:hover { background-color: #8f4b8b; }
.stair:disabled { cursor: default; }

.candle {
  position: absolute;
  left: 0.3%;
  z-index: 1;
  width: clamp(13px, 2.6cqw, 24px);
  transition: bottom 0.8s;
}

/* The choir rises before it moves across, so that it doesn't walk through the step. */
.singers {
  position: absolute;
  min-width: 17cqw;
  max-width: 38cqh;
  translate: -50% 0;
  pointer-events: none;
  filter: drop-shadow(0 0 14px #140b1ecc);
  transition: left 0.7s ease-in-out, bottom 0.45s ease-out;
}

.lyrics {
  position: absolute;
  inset: auto 0 2cqh;
  margin: 0;
  text-align: center;
  font: italic clamp(1rem, 3.4cqw, 1.7rem) / 1.2 var(--font-heading);
  color: #a48fb6;
  pointer-events: none;
}

.lyrics span { transition: color 0.15s; }
.lyrics .sung { color: #fff3da; }

.guide { position: absolute; top: max(2.9rem, 9cqh); left: 0.8rem; }
.guide span { display: flex; align-items: center; gap: 0.4rem; padding: 0.3rem 0.8rem; border: 1px solid var(--home); border-radius: 1rem; background: var(--popover); box-shadow: 0 0 18px #f6c56155; color: var(--home); font-size: 0.9rem; }

/* A low stage has no room for the words under the names of the keys. */
@container (max-height: 28rem) {
  .stair { padding-bottom: 3cqh; }
  .lyrics { inset: 0 0 auto; padding: 2cqh 0 5cqh; background: linear-gradient(#1a1026 55%, #0000); }
}

.notice { position: absolute; z-index: 2; inset: 22% 0.8rem auto; display: flex; justify-content: center; max-width: 26rem; margin: auto; }

/* A result has no lyrics while it shows a message, but it does have the gauge's labels. */
.revealed .notice { top: 0.5rem; font-size: 0.9rem; }
