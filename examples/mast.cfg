unit RU-0042
dns [
  1 10.40.0.1
  2 10.40.0.2
]
firewall {
  default = deny
  rules [
    1 allow ssh from crew
    2 deny all from public
    3 allow https from tills
  ]
}
hostname = mast-3
radio {
  stage {
    channel = 6
    ssid = Main Stage
  }
  uplink {
    channel = 36
    security {
      key = muddy-boots
      mode = wpa3
    }
  }
}
end
