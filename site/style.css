@import "stet/look";

@palette { color: #14688f; gray: warm }

canvas { display: block; width: 100%; height: 100dvh }
