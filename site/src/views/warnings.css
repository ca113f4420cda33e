.alert { margin: 0 }
p { margin: 0; font-size: .84rem }
