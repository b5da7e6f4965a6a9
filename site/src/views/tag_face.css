.tag-face {
  container-type: inline-size;
  position: relative;
  color: #241c10;
  font-family: var(--font-sans);
  line-height: 1.25;
}

.hole {
  position: absolute;
  top: 50%;
  left: 7cqw;
  width: 4cqw;
  height: 4cqw;
  translate: -50% -50%;
  border-radius: 50%;
  background: var(--hole, none);
  box-shadow: var(--hole-ring, none);
  outline: 0.2mm solid #0006;
}

.writing {
  position: absolute;
  inset-block: 0;
  display: flex;
  flex-direction: column;
  justify-content: space-between;
  white-space: nowrap;
}

.resort,
.where {
  overflow: hidden;
  text-overflow: ellipsis;
  font-weight: 700;
}

.resort {
  flex: none;
  padding-bottom: 0.25em;
  border-bottom: 0.08em solid;
  letter-spacing: 0.12em;
  text-transform: uppercase;
}

.tag-code { line-height: 1; text-align: center }
.details > div { display: flex; justify-content: space-between; gap: 0.5em }
