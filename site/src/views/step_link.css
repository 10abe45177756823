.step-link {
  display: inline-flex;
  align-items: baseline;
  justify-content: start;
  gap: 0.4em;
  text-align: start;
  white-space: normal;
  cursor: pointer;
}

.step-link:hover .name { text-decoration: underline }
.name { font-weight: 600; overflow-wrap: anywhere }

.ordinal {
  flex: none;
  min-width: 1.7em;
  padding: 0 0.3em;
  border-radius: 5px;
  background: color-mix(in srgb, currentColor 10%, transparent);
  font-size: 0.85em;
  text-align: center;
}
