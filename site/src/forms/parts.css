.form-dialog { width: min(32rem, 100vw - 24px) }
.removal { margin-inline-end: auto }
.field { display: grid; gap: 6px }

.flag-choice {
  display: flex;
  align-items: center;
  justify-content: space-between;
  gap: 12px;
  overflow-wrap: anywhere;
}

.flag-choice .segmented { flex: none }
