# rebook

Inserts and deletes rows, columns and sheets in a binary workbook. SPEC.md says what it will do.
