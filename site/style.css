@import "stet/look";

@palette { color: #5546d6; gray: cool }

:root {
  --gutter: clamp(1rem, 2.2vw, 1.75rem);
  --font-code: ui-monospace, "SF Mono", Menlo, Consolas, monospace;
}
