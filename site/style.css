@import "stet/look";

@palette { color: #f0a35e; gray: cool }

.game { display: grid; height: 100dvh; }
.field { position: relative; min-height: 0; background: #edf2fb; }
.field canvas { position: absolute; inset: 0; width: 100%; height: 100%; }
