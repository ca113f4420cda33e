.log-bar { display: flex; flex-wrap: wrap; align-items: center; gap: .4rem; margin-bottom: .75rem }
.segmented { flex-wrap: wrap; max-width: 100% }
.file-name { max-width: 15rem; overflow: hidden; text-overflow: ellipsis; white-space: nowrap }
.alert { flex-basis: 100%; margin: 0; overflow-wrap: anywhere }
