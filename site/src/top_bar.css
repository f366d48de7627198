.top {
  display: flex;
  grid-column: 1 / -1;
  align-items: center;
  gap: 4px;
  padding: 4px 10px 4px 12px;
  color: var(--foreground);
  background: var(--graphite);
  border-bottom: 3px solid var(--hazard);
}

.logo {
  display: grid;
  flex: none;
  place-items: center;
  width: 32px;
  height: 32px;
  font-size: 20px;
  color: var(--graphite);
  background: var(--hazard);
  border-radius: 8px;
}

.titles { display: grid; flex: 1; grid-template-columns: minmax(0, 26rem); min-width: 0 }

.titles h1 {
  margin: 0;
  padding: 0 7px;
  overflow: hidden;
  font-size: 10.5px;
  line-height: 14px;
  color: var(--hazard);
  text-overflow: ellipsis;
  text-transform: uppercase;
  letter-spacing: 0.07em;
  white-space: nowrap;
}

.titles input {
  height: 24px;
  min-height: 0;
  padding: 0 6px;
  font-size: 16px;
  font-weight: 600;
  text-overflow: ellipsis;
  background: none;
  border-color: transparent;
  box-shadow: none;
}

.titles input:hover { border-color: var(--input) }
