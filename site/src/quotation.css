.quotation {
  display: block;
  width: 100%;
  padding: 0.25rem 0.625rem;
  border-inline-start: 3px solid var(--input);
  border-radius: 0;
  color: var(--muted-foreground);
  font-size: 0.8125rem;
  text-align: start;
  white-space: normal;
  overflow-wrap: anywhere;
}
button.quotation:hover { border-color: var(--ring); color: var(--foreground) }
div.quotation { font-style: italic }
