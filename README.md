# Headline Ticker Tagger

An HTTP service that tags uploaded headlines with the securities that they mention.
