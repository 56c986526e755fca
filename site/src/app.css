.editor {
  display: grid;
  grid-template:
    "header header" auto
    "stage chart" auto
    "timeline timeline" auto
    "desk desk" auto
    / minmax(300px, 5fr) minmax(0, 12fr);
  gap: 12px;
  max-width: none;
  padding: 10px 16px 40px;
}

@media (width < 860px) {
  .editor { grid-template: "header" "stage" "timeline" "chart" "desk" / minmax(0, 1fr); }
}
