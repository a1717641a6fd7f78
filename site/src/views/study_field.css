/* A field shows only as much as fits on a line, so paper gets its text instead. */
.printed { display: none; }

@media print {
  input { display: none; }
  .printed { display: block; white-space: normal; overflow-wrap: anywhere; }
}
