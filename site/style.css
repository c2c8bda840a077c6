@import "stet/look";
@palette { color: #7cc7d8 }

:root { --font-size: 14px; --radius: 9px; --font-heading: "Iowan Old Style", Palatino, Georgia, serif; }
html, body { height: 100%; overflow: hidden; background: #071016; }
canvas { position: fixed; inset: 0; width: 100%; height: 100%; max-width: none; touch-action: none; outline-offset: -2px; }
canvas { cursor: grab; }
canvas.armed { cursor: crosshair; }

.panel {
  position: fixed;
  box-sizing: border-box;
  padding: 12px 14px;
  border: 1px solid #ffffff1c;
  border-radius: 14px;
  background: #08131adf;
  box-shadow: 0 6px 24px #0007;
}
.notice { inset: 40% 0 auto; width: fit-content; margin: auto; }

/* The toolbar */
.toolbar { inset: auto 0 12px; width: fit-content; max-width: calc(100% - 16px); margin: auto; padding: 5px; }
.toolbar { display: flex; flex-wrap: wrap; justify-content: center; gap: 4px 16px; }
.toolbar > div { display: flex; gap: 2px; }
.toolbar button { padding-inline: 9px; }
.toolbar [aria-pressed=true] { color: #071016; background: #d5eef2; }
.hint { position: absolute; bottom: calc(100% + 7px); width: max-content; max-width: 100%; padding: 3px 12px; border-radius: 12px; }
.hint { text-align: center; font-size: 13px; background: #08131ac8; pointer-events: none; }
.toasts { --toasts-inset: 12px 0 auto; margin-inline: auto; }

/* The almanac */
.almanac { top: 12px; left: 12px; width: 246px; display: grid; gap: 8px; }
.almanac h1 { font-size: 19px; font-weight: 600; line-height: 1.2; letter-spacing: 0; }
.time { display: flex; align-items: center; gap: 6px; }
.time svg { width: 16px; height: 16px; color: #ffe9a8; }
.time span { margin-left: auto; }
progress { width: 100%; height: 5px; appearance: none; border: 0; border-radius: 3px; overflow: hidden; }
progress { background: linear-gradient(90deg, #2f5c9c 54%, #d9825f 58.3%, #e8cf7c 63% 94%, #d9825f); }
progress::-webkit-progress-bar { background: none; }
progress::-webkit-progress-value { background: #08131aa0; border-right: 3px solid white; border-radius: 0; transition: none; }
progress::-moz-progress-bar { background: #08131aa0; border-right: 3px solid white; }
