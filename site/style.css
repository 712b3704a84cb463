@import "stet/look";
@palette { color: #e0a860; gray: cool }

body { margin: 0; }
main { display: grid; height: 100dvh; background: #0b1822; }

/* The map is as large as fits, in the shape of the camera in draw/framing.stet. */
.stage { container-type: size; display: grid; place-items: center; }
.map { position: relative; width: min(100cqw, 100cqh * 156 / 111); aspect-ratio: 156 / 111; }
.map canvas { position: absolute; width: 100%; height: 100%; border-radius: 10px; }
.map .alert { position: absolute; inset: 40% 15% auto; }
