.clue {
  display: flex;
  justify-content: start;
  gap: 0.4rem;
  width: 100%;
  padding: 0.35rem 0.4rem;
  border-inline-start: 3px solid #d6ab54;
  border-radius: 0.45rem;
  background: #d6ab5424;
  font-size: 0.87rem;
  text-align: start;
  white-space: normal;
  outline-offset: -2px;
}

.clue:hover { background: #d6ab5444; }
